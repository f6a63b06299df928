// The run sheet lists every booking and where it runs, for the composing room and the billing desk.
import fields
import extra/data_table
import widgets/dialog

import ./desk
import ./dummy { Ad, AdId }
import ./wording

pub data Entry {
  id: AdId,
  advertiser: Text,
  page: Int?,
  position: Text,
  size: Text,
  area: Int,
  ink: Text,
  sold_for: Text,
}

pub Entry is fields.Fields

fn entry(id: AdId, ad: Ad) -> Entry {
  Entry {
    id,
    advertiser: ad.booking.advertiser,
    page: ad.block()?.spot.page,
    position: ad.block().map(block => wording.position(block)) else "still on the slip",
    size: ad.booking.size.label(),
    area: ad.booking.size.area(),
    ink: ad.booking.ink.label,
    sold_for: wording.sale(ad.booking.sold_for).entry,
  }
}

pub view RunSheet(on.close) {
  live columns = [
    data_table.column("advertiser", "Advertiser", width: 200, cell_class: "wrap"),
    data_table.column("page", "Page", width: 80),
    data_table.column("position", "Position", sortable: false, width: 230),
    data_table.column("size", "Size", sortable: false, width: 140),
    data_table.column("area", "Col. in.", width: 90),
    data_table.column("ink", "Ink", width: 110),
    data_table.column("sold_for", "Sold for", width: 130),
  ]
  live entries = desk.dummy.ads.map((id, ad) => entry(id, ad))
  live table =
    data_table.table(@entries, row => "{row.id}", @columns, default_sort: "page", is_paged: false)

  <dialog.Dialog aria-label="Run sheet" class="run-sheet" on.close={on.close()}>
    <h2>"Run sheet"</h2>
    <data_table.Table
      table={@table}
      label="Bookings"
      empty="Nothing is booked yet."
      class="entries"
    />
    <footer>
      <button on.click={Window.print()}>"Print"</button>
      <button class="primary" on.click={on.close()}>"Close"</button>
    </footer>
  </dialog.Dialog>
}
