import ./press { Side }
import ./sheet_side { SheetSide }

view Page() {
  <div class="desk light">
    <main class="form">
      <div class="sides">
        for side in Side.all { <SheetSide side={side}/> }
      </div>
    </main>
  </div>
}
