import ./recorded { recording }

test "the tide tables are those that people's games were saved under" {
  tides = each(Tides.neap, Tides.middling, Tides.spring)
  expect List.filled_by(last_hour + 1, hour => tides.drop(hour)) == recording(tides).drops
  expect tides.moves_an_hour == if tides == :spring { 3 } else { 4 }
}

test "the water goes out and comes back twice" {
  tides = each(Tides.neap, Tides.middling, Tides.spring)
  for hour in 0..last_hour {
    change = tides.drop(hour + 1) - tides.drop(hour)
    if hour % 12 < 6 { expect 0 <= change <= 2 } else { expect -2 <= change <= 0 }
    expect tides.high_water() <= tides.drop(hour) <= tides.lowest_water()
  }

  expect tides.drop(12) == tides.high_water() and tides.drop(24) == tides.high_water()
  expect tides.high_water() < tides.drop(6) < tides.drop(18)
}

test "the water is slack in the hour before each turn" {
  for tides in Tides.all {
    for turn in [6, 12, 18, 24] { expect tides.drop(turn - 1) == tides.drop(turn) }
  }
}
