import url

expect query(Deal { tides: :spring, number: 42, seed: 300_000_042 }) == "?tides=spring&deal=42"

test "a link reads back as its tides and number" (deal: Deal) {
  given = query(deal)[1..]
  expect read(url.find_param(given, "tides"), url.find_param(given, "deal"))
    == :to(deal.tides, deal.number)
}

test "the numbers run from 1 to 99999999" {
  expect read("neap", "1") == :to(:neap, 1) and read("middling", "007") == :to(:middling, 7)
  expect read("spring", "99999999") == :to(:spring, 99999999)
}

test "any other number names no deal" {
  digits: Text =
    each("", "0", "100000000", "4x", "-4", "+4", " 4", "4.0", "1e3", "0x10", "4_2", "٤")
  expect read("spring", digits) == :broken
  expect read("spring", "9".repeat(400)) == :broken
}

test "any other tides name no deal" {
  name: Text = each("", "king", "Spring", "spring ", "springs", "2")
  expect read(name, "42") == :broken
}

test "it takes both parameters to name a deal, and neither to be the plain address" {
  expect read("spring", none) == :broken and read(none, "42") == :broken
  expect read("", none) == :broken and read(none, none) == :plain
}
