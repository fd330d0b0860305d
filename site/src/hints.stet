// Hint. The pilot hands the player the cards to move, and leaves the move to them.
import ./hand
import ./lookout
import ./pilot
import ./prompt
import ./session
import ./words

pub fn ask_pilot() {
  if session.game.is_over() { return }
  hand.let_go()
  plan = if lookout.is_dead_end { none } else { pilot.hint(session.game) }
  moves = plan else return prompt.say_pilot_gave_up()
  prompt.say(words.hint(session.game.tableau, moves))
  if moves.first() is some(move) { hand.suggest(move) }
}
