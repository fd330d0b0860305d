// Watches for dead ends. A search can take over a second, so it's made in a worker. Each answer is
// kept with the opening that it's for, so that it's never shown for another.
import worker
import ./pilot
import ./session
import ./voyage { Voyage }

// A move doesn't change this, and nor does a draw that loses.
live opening = session.current.opening()

var stuck_from: Voyage? = none

pub live is_dead_end = @stuck_from == @opening and not session.game.is_over()

task watch_for_dead_end {
  restart on @opening

  asked = copy @opening
  start = asked.game()
  if start.warning().is_empty() or @stuck_from == asked { return }

  // If a worker can't be loaded, a pause is better than a dead end that goes unmentioned.
  is_stuck = await worker.run(() => pilot.is_stuck(start)) else pilot.is_stuck(start)
  if is_stuck { @stuck_from = asked }
}
