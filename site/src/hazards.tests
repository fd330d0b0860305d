import ./tides { Tides }

test "a rope that just reaches the water holds, and a shorter one snaps" {
  expect find([8, 8, 8, 8, 8, 8], 8).is_empty()
  expect find([7, 8, 8, 8, 8, 0], 8) == [:snap(0), :snap(5)]
}

test "neighbors can share ten fathoms of slack, and no more" {
  expect find([18, 8, 13, 13, 12, 14], 8).is_empty()
  expect find([18, 9, 13, 13, 12, 15], 8) == [:collision(0), :collision(4)]
}

test "one very long rope hits both neighbors, even one whose own rope is short" {
  expect find([8, 3, 19, 8, 8, 8], 8) == [:snap(1), :collision(1), :collision(2)]
}

test "no mooring can be left alone from the lowest water to the highest" {
  for tides in Tides.all {
    shortest = List.filled(fleet_size, tides.lowest_water())
    expect not find(shortest, tides.high_water()).is_empty()
  }
}
