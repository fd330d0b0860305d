import ./recorded { recording, save }
import ./tableau { Grip, Move }

const splice = Step.shift(Move { grip: Grip { pile: :coil, start: 6 }, to: :rope(2) })

test "every deal starts out safe, and is won by taking every hint" {
  tides = each(Tides.neap, Tides.middling, Tides.spring)
  var voyage = Voyage { deal: deal(tides, each(1, 2, 5, 20270108, 99999999)) }
  expect voyage.game().tableau.lengths().all(length => 0 <= length - tides.high_water() <= 5)
  while pilot.advice(voyage.game()) is some(step) { expect voyage.play(step) }
  expect voyage.game().is_won()
}

test "a shuffle that the pilot loses is passed over" {
  expect pilot.passage(Game(:neap, 5)) is none
  expect deal(:neap, 5).seed == 100_000_005
}

test "undo takes back one step at a time, and a refused step isn't one" {
  var voyage = Voyage { deal: deal(:neap, 1) }
  start = voyage.game()
  expect voyage.play(splice)
  spliced = voyage.game()
  expect not voyage.play(splice)
  expect voyage.play(:draw) and voyage.move_count() == 1
  voyage.undo()
  expect voyage.game() == spliced
  for _ in 0..2 {
    voyage.undo()
    expect voyage.game() == start
  }
}

test "every step of a win that the first release saved is still allowed, and it still wins" {
  tides = each(Tides.neap, Tides.middling, Tides.spring)
  saved = json.decode<Voyage>(save(tides, recording(tides).steps))
  var replayed = Voyage { deal: saved.deal }
  for step in saved.steps { expect replayed.play(step) }
  expect saved.game().is_won() and saved.move_count() == recording(tides).move_count
}
