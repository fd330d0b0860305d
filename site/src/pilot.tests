import ./tableau { Grip }

test "the pilot's plan clears the warning within the hour's moves" {
  var game = Game(:neap, each(1..6))
  expect not game.warning().is_empty()
  moves = plan(game) else panic("no plan")
  for move in moves { expect game.shift(move) }
  expect game.warning().is_empty()
}

test "the pilot has no advice once the moves are wasted, or the game is over" {
  var game = Game(:neap, 1)
  for _ in 0..2 {
    expect game.shift(Move { grip: Grip { pile: :rope(5), start: 1 }, to: :rope(0) })
    expect game.shift(Move { grip: Grip { pile: :rope(0), start: 5 }, to: :rope(5) })
  }

  expect advice(game) is none
  expect game.draw() and advice(game) is none
}

test "the pilot's passage wins with its twenty-fourth draw" {
  var game = Game(:neap, 1)
  steps = passage(game) else panic("no passage")
  for step in steps { expect not game.is_over() and game.play(step) }
  expect game.is_won() and steps.count(step => step == :draw) == 24
}
