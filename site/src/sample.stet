// The week that the page opens with. The paper and its advertisers are invented.
import ./booking { Booking, Ink, Trade }
import ./dummy { Ad, Dummy, Place }
import ./grid { AdSize, Columns, Inches, PageNumber, Spot }

const ads: List<Ad> = [
  ad("Millers Savings Bank", 5, 2, :black, :bank, "Your neighbors since 1908", on(1, 0, 10)),
  ad("Lindqvist Hardware", 2, 4, :black, :hardware, "Shovels are in", on(2, 0, 8)),
  ad("Okafor Dental", 2, 3, :black, :health, "Open Saturdays", on(3, 3, 9)),
  ad("Petal & Stem", 2, 3, :color, :florist, "Tulips, $6 a bunch", on(4, 0, 9)),
  ad("Town Clerk", 2, 2, :black, :notice, "Dog tags due", on(6, 0, 10)),
  ad("Dunn Feed & Seed", 3, 4, :black, :farm, "Order spring chicks now", on(7, 2, 8)),
  ad("Sal the Barber", 1, 2, :black, :barber, "Walk in", on(7, 1, 10)),
  ad("Hovland Market", 5, 6, :color, :grocer, "Crisp apples, 89¢ a pound", on(8, 0, 6)),
  ad("Bluebird Diner", 2, 4, :color, :diner, "Friday fish fry", :slip),
  ad("Ridgeway Motors", 3, 6, :color, :motors, "Every pickup must go", :slip),
  ad("Pruitt Estate Sale", 3, 5, :black, :notice, "Saturday, rain or shine", :slip),
  ad("Northwoods Realty", 5, 3, :color, :property, "Three new lake cabins", :slip),
  ad("Four Paws Vet", 2, 3, :black, :animals, "Farm calls too", :slip),
  ad("Rialto Theater", 2, 5, :color, :theater, "Two shows nightly", :slip),
  ad("Attic Books", 1, 4, :black, :books, "Used and rare", :slip),
  ad("Crumb & Crust", 2, 2, :color, :bakery, "Warm at six", :slip),
  ad("Maple Street Shoes", 3, 2, :black, :shop, "Boots, a third off", :slip),
  ad("Ives Piano", 1, 2, :black, :music, "Tuning", :slip),
]

pub fn week() -> Dummy {
  var dummy = Dummy()
  for each in ads {
    id = dummy.book(each.booking)
    dummy.move(id, each.place) catch _ { panic("a sample ad doesn't fit") }
  }

  dummy
}

fn ad(
  advertiser: Str,
  columns: Columns,
  inches: Inches,
  ink: Ink,
  trade: Trade,
  slogan: Str,
  place: Place,
) -> Ad {
  Ad {
    booking: Booking { advertiser, size: AdSize { columns, inches }, ink, trade, slogan },
    place,
  }
}

fn on(page: PageNumber, left: Int, top: Int) -> Place { :page(Spot { page, left, top }) }
