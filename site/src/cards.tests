fn card(name: Str) -> Card {
  pack().first_where(it => it.name() == name) else panic("there is no such card")
}

test "the pack has two of every suit and value" {
  for suit in Suit.all {
    for value in 1..=6 {
      expect pack().count(it => it.suit() == suit and it.value() == value) == 2
    }
  }
}

test "cards match by suit or by value" {
  expect card("star 2").matches(card("star 6"))
  expect card("star 2").matches(card("fish 2"))
  expect not card("star 2").matches(card("fish 3"))
}

test "a run may change suit where the values match" {
  expect is_run([card("star 2")])
  expect is_run([card("star 2"), card("star 5"), card("fish 5"), card("fish 1")])
  expect not is_run([card("star 2"), card("fish 5"), card("fish 1")])
  expect not is_run([card("star 2"), card("star 5"), card("fish 2")])
}
