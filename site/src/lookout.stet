// Watches for dead ends, and finds the way back. A search can take over a second, so it's made in a
// worker, or on the page if none can be loaded. Each answer is kept with the opening that it's for,
// so that it's never shown for another.
import worker
import ./pilot
import ./session
import ./voyage { Voyage }
import ./way_back

// A move doesn't change this, and nor does a draw that loses.
live opening = session.current.opening()

var stuck_from: Voyage? = none

pub live is_dead_end = @stuck_from == @opening and not session.game.is_over()

task watch_for_dead_end {
  restart on @opening

  asked = copy @opening
  start = asked.game()
  if start.warning().is_empty() or @stuck_from == asked { return }
  is_stuck = await worker.run(() => pilot.is_stuck(start)) else pilot.is_stuck(start)
  if is_stuck { @stuck_from = asked }
}

// `to` is the game as it would be after going back.
pub type Offer = nothing | searching | go_back(to: Voyage)

var answer: (Voyage, Offer)? = none

pub live offer: Offer = if not @is_dead_end and not session.game.is_lost() {
  :nothing
} else if @answer is some((asked, found)) and asked == @opening {
  found
} else {
  :searching
}

task seek_way_back {
  run while @offer == :searching
  restart on @opening

  asked = copy @opening
  found = await worker.run(() => way_back.find(asked)) else way_back.find(asked)
  @answer = (asked, if found is some(to) { Offer.go_back(to) } else { Offer.nothing })
}
