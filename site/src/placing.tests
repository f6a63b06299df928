import random
import ./booking { Ink, sold_for_choices }
import ./dummy { Place }
import ./helpers { Week, add, at, promised_week }
import ./plain
import ./sample
import ./wording

fn places(dummy: Dummy) -> List<Place> { dummy.ads.values().map(ad => ad.place) }

test "the sample week's ten ads are placed in turn" {
  (before, after) = (sample.week(), place_slip(sample.week()))
  lines = waiting_in_turn(before).map(id => {
    block = after.ads[id].block() else panic("they all fit")
    "{wording.name(after, id)} | {block.spot.page} | {wording.position(block)}"
  })

  expect lines == [
    "Northwoods Realty | 5 | col 1–5, 9 in down",
    "Ridgeway Motors | 4 | col 3–5, 6 in down",
    "Rialto Theater | 5 | col 4–5, 4 in down",
    "Bluebird Diner | 4 | col 1–2, 5 in down",
    "Crumb & Crust | 5 | col 2–3, 7 in down",
    "Pruitt Estate Sale | 6 | col 3–5, 7 in down",
    "Maple Street Shoes | 3 | col 1–3, 10 in down",
    "Four Paws Vet | 2 | col 3–4, 9 in down",
    "Attic Books | 3 | col 3, 6 in down",
    "Ives Piano | 7 | col 1, 10 in down",
  ]
  expect places(after)[..8] == places(before)[..8]
}

test "sold ads go first, and one that no page takes doesn't stop the rest" {
  after = place_slip(promised_week())
  expect places(after)
    == [at(2, 0, 8), at(7, 2, 6), at(8, 0, 6), :slip, at(1, 0, 10), :slip, at(6, 0, 8)]
  expect place_slip(after) == after
}

test "a color ad goes on the front sooner than pay for a side, unless the front keeps its news" {
  var dummy = Dummy()
  _ = add(edit dummy, 5, 12, at(8, 0, 0), ink: :color)
  _ = add(edit dummy, 2, 4, :slip, ink: :color)
  _ = add(edit dummy, 1, 4, :slip)
  expect places(place_slip(dummy))[1..] == [at(1, 3, 8), at(7, 4, 8)]
  expect press.color_charge(place_slip(dummy)) == 240
  dummy.set_keep(1, 53)
  expect places(place_slip(dummy))[1..] == [at(7, 3, 8), at(6, 0, 8)]
  expect press.color_charge(place_slip(dummy)) == 480
}

test "Place the slip agrees with a plain version" (week: Week) {
  var dummy = week.dummy()
  if each(true, false) { dummy.clear_pages() }
  expect place_slip(dummy).ads.values() == plain.place_slip(dummy.ads.values(), dummy.keeps)
}

// Generated weeks are short, and their large ads seldom tie or stack.
test "it agrees with it on a crowded week of small ads" {
  var rng = random.new(each(1..=12)), dummy = Dummy()
  for page in 1..=8 { dummy.set_keep(page, rng.below(4) * 12) }
  for count in 0..60 {
    sold_for = if rng.below(4) == 0 { sold_for_choices[rng.below(10)] } else { :anywhere }
    ink: Ink = if rng.below(5) == 0 { :color } else { :black }
    place = if count < 15 { at(1 + rng.below(8), rng.below(5), rng.below(12)) } else { :slip }
    (columns, inches) = (1 + rng.below(3), 1 + rng.below(5))
    _ = add(edit dummy, columns, inches, place, ink: ink, sold_for: sold_for) catch _ { continue }
  }

  expect place_slip(dummy).ads.values() == plain.place_slip(dummy.ads.values(), dummy.keeps)
}
