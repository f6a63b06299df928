// Dragging an ad with a mouse, a pen or a finger.
import browser
import page { Rect }
import extra/sortable/dragging
import ./aiming { Grip }
import ./artwork { Artwork }
import ./booking { Booking }
import ./dummy { AdId, Place }
import ./grid { AdSize }
import ./hand
import ./measure

// The copy of an ad that follows the pointer, and flies home after a bad drop.
data Cutout { booking: Booking, box: Rect }

var cutout: Cutout? = none
var grip = Grip {}

live gesture = dragging.drag<AdId>(
  on.lift: lift(value),
  on.follow: follow(),
  on.drop: release(),
  on.cancel: cancel(),
)

pub live is_under_way = hand.held?.grasp == :dragged

pub fn begin(id: AdId, held_at: Grip, press: EventHandle) {
  if @gesture.begin(id, press) { @grip = held_at }
}

fn lift(id: AdId) {
  fly_home.stop()
  hand.hold(id, :dragged, @grip)
  @gesture.capture_in(document.body)
  follow()
}

fn follow() {
  ad = hand.ad else return
  (x, y) = (@gesture.pointer.x, @gesture.pointer.y)
  (width, height) = measure.extent(ad.booking.size)
  box = Rect { x: x - @grip.x * width, y: y - @grip.y * height, width, height }
  @cutout = Cutout { booking: ad.booking, box }
  hand.aim(place_under(x, y, ad.booking.size))
}

// The window can scroll under a pointer that's still, so the aim is also taken at each frame.
task scroll_with_pointer {
  run while @is_under_way

  var last_frame = await Window.next_frame()
  loop {
    now = await Window.next_frame()
    @gesture.scroll_near_edges(document.body, min(now - last_frame, 50.0))
    last_frame = now
    follow()
  }
}

fn place_under(x: F64, y: F64, size: AdSize) -> Place? {
  if measure.is_over("#slip", x, y) { return :slip }
  :page(aiming.dragged_to(try measure.point_on_page(x, y), size, @grip))
}

fn release() {
  follow()
  id = hand.held?.id else return
  if hand.drop() { @cutout = none } else { fly_home(id) }
}

pub fn cancel() {
  @gesture.stop()
  id = hand.held?.id else return
  hand.let_go()
  fly_home(id)
}

// The flight itself is a transition in drag.css.
action fly_home(id: AdId) {
  restart if running

  if @cutout is some(cutout) and page.rect("#ad-{id}") is some(home) {
    @cutout = Cutout { ..cutout, box: Rect { ..cutout.box, x: home.x, y: home.y } }
    await sleep(250ms)
  }

  @cutout = none
}

pub view DraggedAd() {
  if @cutout is some(cutout) and (@is_under_way or fly_home.running) {
    <div
      class="cutout"
      class.flying={fly_home.running}
      class.refused={hand.is_refused}
      style.left="{cutout.box.x}px"
      style.top="{cutout.box.y}px"
      style.width="{cutout.box.width}px"
      style.height="{cutout.box.height}px"
    >
      <Artwork booking={cutout.booking}/>
    </div>
  }
}
