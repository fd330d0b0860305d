import ./pilot

test "the next step is said to fall, stand or rise as the tide table has it" {
  var game = Game(:neap, 1)
  var sentences: List<Text> = [next_tide(game)]
  steps = pilot.passage(game) else panic("no passage")
  for step in steps {
    expect game.play(step)
    if step == :draw { sentences.push(next_tide(game)) }
  }

  expect sentences[3].contains("falls to 11 fathoms")
  expect sentences[4].contains("stands slack at 11 fathoms")
  expect sentences[6].contains("rises to 10 fathoms")
}

test "a hint names its whole run, and counts the moves that follow" {
  move = Move { grip: Grip { pile: :rope(5), start: 0 }, to: :coil }
  expect hint(Game(:neap, 1).tableau, [move, move, move])
    == "The pilot would move shell 6 + shell 5 to the coil, then make 2 more moves."
}
