import widgets/toasts
import widgets/tooltips
import ./drag { DraggedAd }
import ./keys
import ./masthead { Masthead }
import ./press { Side }
import ./sheet_side { SheetSide }
import ./slip { Slip }
import ./toolbar { Toolbar }

view Page() {
  <div
    class="desk light"
    on.keydown={keys.press(event)}
    on.touchmove={if drag.is_under_way { event.prevent_default() }}
  >
    <Slip/>
    <main class="form">
      <Masthead/>
      <Toolbar/>
      <div class="sides">
        for side in Side.all { <SheetSide side={side}/> }
      </div>
    </main>
    <DraggedAd/>
    <toasts.ToastList/>
    <tooltips.Tooltips/>
  </div>
}
