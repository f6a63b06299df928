// The ad that the editor is holding. It keeps its place on the dummy until a drop succeeds, so a
// bad or interrupted drop has nothing to undo.
import widgets/toasts
import ./aiming { Grip }
import ./desk
import ./dummy { AdId, Dummy, Place }
import ./grid { PageNumber }
import ./typed_keep
import ./wording

pub type Grasp = dragged | picked

// `aim` is where the ad would go if it were dropped now.
pub data Held { id: AdId, grasp: Grasp, grip: Grip, aim: Place? = none }

var taken: Held? = none
var taken_at_revision = 0

// Any change to the dummy makes her let go.
pub live held = if @taken_at_revision == desk.revision { @taken } else { none }

pub live ad = if @held is some(held) { desk.dummy.ads.get(held.id) } else { none }

// The dummy as a drop would leave it, if the drop would be a good one.
pub live preview = if @held is some(held) { after_drop(desk.dummy, held) } else { none }
pub live is_refused = @held?.aim is not none and @preview is none

// Whether the held ad was sold for other pages than this one.
pub fn rules_out(page: PageNumber) -> Bool {
  @ad is some(ad) and not ad.booking.sold_for.allows(page)
}

fn after_drop(take changed: Dummy, held: Held) -> Dummy? {
  changed.move(held.id, try held.aim) catch _ { return none }
  changed
}

// A typed Keep is set first, since setting it afterward would make her let go.
pub fn hold(id: AdId, grasp: Grasp, grip: Grip) {
  typed_keep.leave()
  @taken = Held { id, grasp, grip }
  @taken_at_revision = desk.revision
}

pub fn aim(place: Place?) {
  if @held is some(held) and held.aim != place { @taken = Held { ..held, aim: place } }
}

pub fn let_go() { @taken = none }

// Returns false if the ad has to go back to where it was.
pub fn drop() -> ignorable Bool {
  dropped = @held else return false
  home = @ad?.place else return false
  let_go()
  typed_keep.leave()
  target = dropped.aim else {
    toasts.show(wording.missed(desk.dummy, dropped.id, home))
    return false
  }

  desk.move(dropped.id, target) catch refusal {
    // The desk has already said so if another tab took the ad away.
    if refusal != :not_booked {
      toasts.show(wording.returned(desk.dummy, dropped.id, refusal, home))
    }

    return false
  }

  true
}
