import random
import ./tides { Tides }
import ./voyage

// Follows the hints, but strays now and then, until the game is over.
fn blundered(level: Tides, number: Int) -> Voyage {
  var played = Voyage { deal: voyage.deal(level, number) }
  var rng = random.new(number)
  while not played.game().is_over() {
    game = played.game()
    if game.can_move() and rng.below(8) == 0 and rng.choice(game.tableau.moves()) is some(move) {
      expect played.play(:shift(move))
    } else {
      expect played.play(pilot.first_step(pilot.hint(game) else []))
    }
  }

  played
}

// This and the next are README.md's rule for Go back, worked out the slow way.
fn wins_by_hints(take game: Game) -> Bool {
  while pilot.hint(game) is some(moves) {
    expect if moves.first() is some(move) { game.shift(move) } else { game.draw() }
  }

  game.is_won()
}

fn latest_winning_start(played: Voyage) -> Game {
  var game = Game(played.deal.tides, played.deal.seed)
  var starts: List<Game> = [game]
  for step in played.steps {
    expect game.play(step)
    if step == :draw { starts.push(game) }
  }

  starts.last_where(start => wins_by_hints(start)) else panic("hour 0 always qualifies")
}

test "the way back from a lost game is to the latest hour from which the hints win" {
  set_time_limit(4m)
  var hours_undone = List<Int>()
  for number in 1..=30 {
    played = blundered(Tides.all[number % 3], number)
    if played.game().is_won() { continue }
    found = find(played.opening()) else panic("no way back")
    expect found.game() == latest_winning_start(played)
    hours_undone.push(played.game().hour() - found.game().hour())
  }

  // The games have to include one that's lost by a slip, and one that was doomed for hours.
  expect hours_undone.has(1) and hours_undone.any(hours => hours >= 3)
}
