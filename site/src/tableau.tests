// The ropes and the coil are as the first test lists them.
fn sample() -> Tableau {
  var rng = random.new(1)
  var tableau = Tableau.shuffled(edit rng)
  for berth in 0..fleet_size { tableau.lay_rope(berth, 10) }
  tableau
}

fn names(tableau: Tableau, pile: Pile) -> Text {
  tableau.cards(pile).map(card => card.name()).join(", ")
}

fn move(pile: Pile, start: Size, to: Pile) -> Move { Move { grip: Grip { pile, start }, to } }

test "each rope is dealt to its length" {
  tableau = sample()
  expect names(tableau, :rope(0)) == "shell 3, fish 2, star 2, star 1, anchor 2"
  expect names(tableau, :rope(1)) == "shell 3, star 5, star 2"
  expect names(tableau, :rope(2)) == "star 6, fish 3, shell 1"
  expect names(tableau, :rope(3)) == "anchor 6, fish 4"
  expect names(tableau, :rope(4)) == "fish 6, star 4"
  expect names(tableau, :rope(5)) == "fish 6, anchor 3, shell 1"
  expect names(tableau, :coil) == "shell 6, shell 5, star 6, anchor 3, anchor 1, shell 4"
  for berth in 0..fleet_size { expect tableau.length(berth) == 10 }
}

test "a run takes its length from one rope to another" {
  var tableau = sample()
  expect tableau.shift(move(:rope(1), 1, :rope(4)))
  expect names(tableau, :rope(4)) == "fish 6, star 4, star 5, star 2"
  expect tableau.length(1) == 3 and tableau.length(4) == 17
}

test "it's the first card of a run that has to match" {
  expect not sample().allows(move(:rope(1), 1, :rope(0)))
  expect sample().allows(move(:rope(1), 2, :rope(0)))
}

test "cards that aren't a run can't be lifted" {
  expect not sample().allows(move(:rope(1), 0, :rope(2)))
  expect not sample().can_lift(Grip { pile: :rope(1), start: 3 })
}

test "a run can't go back onto its own pile" {
  expect not sample().allows(move(:rope(1), 1, :rope(1)))
}

test "the coil takes a whole run, but only gives back its top card" {
  var tableau = sample()
  expect tableau.shift(move(:rope(4), 1, :coil))
  expect tableau.shift(move(:rope(1), 1, :coil))
  expect not tableau.can_lift(Grip { pile: :coil, start: 7 })
  expect tableau.shift(move(:coil, 8, :rope(0)))
}

test "a bare bollard takes any card" {
  var tableau = sample()
  expect tableau.shift(move(:rope(4), 1, :coil)) and tableau.shift(move(:rope(4), 0, :rope(3)))
  expect tableau.length(4) == 0
  expect tableau.shift(move(:rope(2), 2, :rope(4)))
}

test "a drawn card lands on the coil" {
  var tableau = sample()
  tableau.draw()
  expect names(tableau, :coil).ends_with("anchor 1, shell 4, shell 4") and tableau.stock.size == 23
}

test "the listed moves are all that are allowed, and give the lengths foretold" (choices: [u8; 8]) {
  var tableau = sample()
  for choice in choices {
    moves = tableau.moves()
    for pile in piles {
      for start in 0..=tableau.cards(pile).size {
        for to in piles {
          expect moves.has(move(pile, start, to)) == tableau.allows(move(pile, start, to))
        }
      }
    }

    if not moves.is_empty() {
      chosen = moves[Int(choice) % moves.size]
      foretold = tableau.lengths_after(chosen)
      expect tableau.shift(chosen) and tableau.lengths() == foretold
    }

    tableau.draw()
  }
}
