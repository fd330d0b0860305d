import ./tableau { Grip, Pile }

// The ropes are 11, 12, 7, 10, 12 and 11 long. Curlew's, the third, ends in a shell 1, and the
// coil's seventh and top card is a shell 4.
fn sample() -> Game { Game(:neap, 1) }

fn move(pile: Pile, start: Size, to: Pile) -> Move { Move { grip: Grip { pile, start }, to } }

test "a warning that's ignored comes true, and ends the game" {
  var game = sample()
  expect game.warning() == [:snap(2)]
  expect game.draw()
  expect game.is_lost() and not game.is_won() and game.mishaps == [:snap(2)]
  expect game.warning().is_empty()
  expect not game.draw() and not game.shift(move(:coil, 7, :rope(2)))
}

test "a splice clears the warning" {
  var game = sample()
  expect game.shift(move(:coil, 6, :rope(2)))
  expect game.warning().is_empty()
  expect game.draw()
  expect not game.is_over() and (game.hour(), game.drop(), game.next_drop()) == (1, 8, 9)
}

test "a rope may be any length between draws" {
  var game = sample()
  expect game.shift(move(:rope(5), 0, :rope(0)))
  expect game.tableau.lengths() == [22, 12, 7, 10, 12, 0]
  expect game.warning() == [:collision(0), :snap(2), :snap(5)] and not game.is_over()
}

test "an hour's moves run out, and a draw brings them back" {
  var game = sample()
  for _ in 0..2 {
    expect game.shift(move(:rope(5), 1, :rope(0))) and game.shift(move(:rope(0), 5, :rope(5)))
  }

  expect not game.shift(move(:coil, 6, :rope(2)))
  expect game.draw() and game.moves_left == 4
}
