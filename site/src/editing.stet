// Whether the booking form is open, and for which ad. Opening it leaves a held ad where it was.
import ./booking { Booking }
import ./dummy { AdId }
import ./hand
import ./pick

// An ad's booking, as it was when the form for changing it opened.
pub data Original { id: AdId, booking: Booking }

// With no `original`, the form books a new ad.
pub data Form { original: Original? }

pub var form: Form? = none

pub fn open_new() { open(none) }

pub fn open_picked() {
  held = pick.picked else return
  open(Original { id: held.id, booking: hand.ad?.booking else return })
}

fn open(original: Original?) {
  @form = Form { original }
  hand.let_go()
}

// After a change, the focus goes to the ad, since the button that opened the form has gone.
pub fn close() {
  original = @form.take()?.original else return
  Window.focus("ad-{original.id}")
}
