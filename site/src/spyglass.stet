// Which of the coming hours the player is looking at. It's no part of the game, and isn't saved.
import ./session
import ./tides { Hour, last_hour }
import ./voyage { Deal }

const furthest_ahead = 6

data Choice { deal: Deal, made_in: Hour, ahead: Int }

var choice: Choice? = none

live deal = session.current.deal
live now = session.game.hour()

// How many coming hours the tide table lists.
pub live hours_listed = min(furthest_ahead, last_hour - @now)

// The task below runs after a change, so an old choice mustn't count in the meantime.
pub live ahead = if @choice is some(choice) and choice.deal == @deal and choice.made_in == @now {
  choice.ahead
} else {
  1
}

// A choice doesn't come back when its hour does.
task forget {
  restart on @deal, @now

  lower()
}

pub fn lower() { @choice = none }

pub fn look(hours_ahead: Int) {
  if session.game.is_over() or not 1 <= hours_ahead <= @hours_listed { return }
  @choice = Choice { deal: @deal, made_in: @now, ahead: hours_ahead }
}
