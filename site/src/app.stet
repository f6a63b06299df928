import ./masthead { Masthead }
import ./press { Side }
import ./sheet_side { SheetSide }
import ./slip { Slip }

view Page() {
  <div class="desk light">
    <Slip/>
    <main class="form">
      <Masthead/>
      <div class="sides">
        for side in Side.all { <SheetSide side={side}/> }
      </div>
    </main>
  </div>
}
