import widgets/dialog
import widgets/toasts
import widgets/tooltips
import ./booking_form { BookingForm }
import ./clicks
import ./drag { DraggedAd }
import ./editing
import ./keys
import ./masthead { Masthead }
import ./mouse
import ./pick
import ./press { Side }
import ./sheet_side { SheetSide }
import ./slip { Slip }
import ./toolbar { Toolbar }

// On paper, a held ad would seem to run in two places, and its stamps would be struck out.
task leave_ad_before_printing {
  loop {
    await Window.wait_for(["beforeprint"])
    keys.run(:let_go)
  }
}

view Page() {
  <div
    class="desk light"
    class.dragging={drag.is_under_way}
    on.mount={
      mouse.watch()
      clicks.listen_for_taps()
    }
    on.keydown={keys.press(event)}
    on.touchmove={if drag.is_under_way { event.prevent_default() }}
  >
    <Slip/>
    <main class="form">
      <Masthead/>
      <Toolbar/>
      <Sides/>
    </main>
    if editing.form is some(form) {
      <BookingForm original={form.original} on.close={editing.close()}/>
    }
    <DraggedAd/>
    <dialog.ConfirmDialog/>
    <toasts.ToastList/>
    <tooltips.Tooltips delay={700ms}/>
  </div>
}

view Sides() {
  live is_aiming = pick.picked is not none

  <div
    class="sides"
    role="presentation"
    on.pointermove={if @is_aiming and mouse.is_real_move(event) { pick.aim_at_pointer(event) }}
    on.pointerleave={if @is_aiming and mouse.is_real_leave(event) { pick.aim_at_pointer(event) }}
    on.click={clicks.on_pages(event.client_x, event.client_y)}
  >
    for side in Side.all { <SheetSide side={side}/> }
  </div>
}
