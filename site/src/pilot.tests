import crc
import json
import ./recorded { recording }
import ./tableau { Grip }
import ./tides { Tides }

test "the pilot's plan clears the warning within the hour's moves" {
  var game = Game(:neap, each(1..6))
  expect not game.warning().is_empty()
  moves = plan(game) else panic("no plan")
  for move in moves { expect game.shift(move) }
  expect game.warning().is_empty()
}

test "the pilot plans no step once the moves are wasted, or the game is over" {
  var game = Game(:neap, 1)
  for _ in 0..2 {
    expect game.shift(Move { grip: Grip { pile: :rope(5), start: 1 }, to: :rope(0) })
    expect game.shift(Move { grip: Grip { pile: :rope(0), start: 5 }, to: :rope(5) })
  }

  expect planned_step(game) is none
  expect game.draw() and planned_step(game) is none
}

test "the pilot's passage wins with its twenty-fourth draw" {
  var game = Game(:neap, 1)
  steps = passage(game) else panic("no passage")
  for step in steps { expect not game.is_over() and game.play(step) }
  expect game.is_won() and steps.count(step => step == :draw) == 24
}

// A number gives the first shuffle that the pilot wins, so any change in how it plays changes some
// deals, though perhaps none of the first forty. To give better hints, change `hint` alone.
test "the pilot plays as it always has, step for step" {
  tides = each(Tides.neap, Tides.middling, Tides.spring)
  passages = List.filled_by(40, seed => passage(Game(tides, seed)) else [])
  expect crc.crc32(0, json.encode(passages)) == recording(tides).pilot_checksum
}

// A small change to these shows in too few games for a sample to find.
expect quick_look == 16 and long_look == 200 and trouble_costs == [10_000, 4, 2]

test "in any position, the search ignores the stock, and a hint is legal and clears the warning" (
  tides: Tides,
  seed: u16,
  choices: [u8; 24],
) {
  set_time_limit(2m)
  var game = Game(tides, seed)
  for choice in choices {
    strays = game.tableau.moves()
    if choice % 3 == 1 and not strays.is_empty() {
      expect game.shift(strays[Int(choice) % strays.size])
    }

    (sighted, blind) = (search(game, quick_look), search(game.as_seen(), quick_look))
    expect sighted.moves == blind.moves and sighted.cost == blind.cost
    moves = hint(game) else return
    for move in moves { expect game.shift(move) }
    expect game.warning().is_empty() and game.draw()
  }
}
