// The line that answers what the player has just tried, or else says what to do next.
import ./hand
import ./lookout
import ./session
import ./words

var remark: Text? = none

// Why the pilot gave up isn't a remark, since the lookout may only report a dead end afterward.
var has_pilot_given_up = false

pub live text = if @has_pilot_given_up {
  words.no_hint(lookout.is_dead_end)
} else {
  @remark else words.prompt(session.game, hand.held, lookout.is_dead_end)
}

pub fn say(take answer: Text) { @remark = answer }

pub fn say_pilot_gave_up() { @has_pilot_given_up = true }

pub fn clear() {
  @remark = none
  @has_pilot_given_up = false
}
