import ./helpers { Drop, add, at, dummy_after }

test "each page loses just the area of its own ads" {
  var dummy = Dummy()
  _ = add(edit dummy, 2, 3, at(2, 0, 9))
  _ = add(edit dummy, 3, 5, at(2, 2, 7))
  _ = add(edit dummy, 5, 12, at(8, 0, 0))
  _ = add(edit dummy, 4, 4, :slip)
  expect news_inches(dummy, 2) == 39 and ad_inches(dummy, 2) == 21
  expect news_inches(dummy, 8) == 0
  expect news_inches(dummy, 7) == 60
}

test "an ad in the middle of a column splits it in two, and a full column has no run" {
  var dummy = Dummy()
  _ = add(edit dummy, 1, 3, at(2, 0, 4))
  _ = add(edit dummy, 3, 12, at(2, 1, 0))
  runs = open_runs(dummy, 2).map(run => (run.spot.left, run.spot.top, Int(run.size.inches)))
  expect runs == [(0, 0, 4), (0, 7, 5), (4, 0, 12)]
}

test "a page's open runs add up to its room for news" (drops: List<Drop>, page: PageNumber) {
  dummy = dummy_after(drops)
  expect open_runs(dummy, page).sum(run => run.size.area()) == news_inches(dummy, page)
}

test "the totals count the first page and the last, and round the ads' share" {
  var dummy = Dummy()
  expect totals(dummy) == Totals { ad_inches: 0, news_inches: 480, ad_percent: 0 }
  _ = add(edit dummy, 1, 2, at(1, 0, 0))
  _ = add(edit dummy, 2, 3, at(8, 0, 0))
  expect totals(dummy) == Totals { ad_inches: 8, news_inches: 472, ad_percent: 2 }
}
