// How far a game has to be undone before it can be won. This plays the hints through, so unlike
// the hints themselves it goes by the stock's order.
import ./game { Game }
import ./pilot { hints_win }
import ./voyage { Voyage }

// Returns the game as it was at the start of the latest hour from which the hints win. A deal is
// only dealt if they win from hour 0, so this is only none if a save's seed was edited.
pub fn find(played: Voyage) -> Voyage? {
  claim if result is some(found) {
    found == played.up_to(found.steps.size) and played.starts_hour(found.steps.size)
  }

  claim if result is some(found) { hints_win(found.game()) }
  claim every taken in (if result is some(found) {
    found.steps.size + 1
  } else {
    0
  })..=played.steps.size {
    not played.starts_hour(taken) or not hints_win(played.up_to(taken).game())
  }

  var hopeless = List<Game>()
  for taken in reverse 0..=played.steps.size {
    if not played.starts_hour(taken) { continue }
    earlier = played.up_to(taken)
    if try_hints(earlier.game(), edit hopeless) { return earlier }
  }

  none
}

// A player who has been taking hints gets the same ones from every hour, and the one that fails can
// take a second. So `hopeless` keeps each position that has been tried in vain.
fn try_hints(start: Game, edit hopeless: List<Game>) -> Bool {
  proved require every tried in hopeless { not hints_win(tried) }
  claim result == hints_win(start)
  claim every tried in hopeless { not hints_win(tried) }

  var game = copy start
  var passed = List<Game>()
  while not hopeless.has(game) {
    invariant hints_win(game) == hints_win(start)
    invariant every tried in passed { hints_win(tried) == hints_win(start) }

    if game.is_won() { return true }
    passed.push(game)
    moves = pilot.hint(game) else break
    if not game.play(pilot.first_step(moves)) {
      panic("the pilot hinted a step that isn't allowed")
    }
  }

  hopeless.append(passed)
  false
}
