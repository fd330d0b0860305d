fn win(level: Tides, number: voyage.DealNumber, moves: Int) -> Win {
  Win { deal: Deal { tides: level, number, seed: number }, moves }
}

test "each level counts its own deals once, and keeps its best" {
  var book = Logbook {}
  for moves in [30, 25, 28] { book.record(win(:neap, 1, moves)) }
  book.record(win(:neap, 2, 27))
  book.record(win(:spring, 1, 20))
  expect book.summary(:neap) == "2 won, best 25 moves"
  expect book.summary(:middling) == "Not won yet"
  expect book.summary(:spring) == "1 won, best 20 moves"
}
