// The cards that the player has picked up.
import ./prompt
import ./session
import ./tableau { Grip, Move, Pile }
import ./words

// Held cards stay in their pile until they're put down, so letting go has nothing to undo.
pub var held: Grip? = none

// Where the pilot would put the held cards.
pub var suggested: Pile? = none

// Whatever was said of the player's last try goes too.
pub fn let_go() {
  @held = none
  @suggested = none
  prompt.clear()
}

pub fn lift(grip: Grip) {
  if @held == grip { return }
  let_go()
  if words.lift_refusal(session.game, grip) is some(reason) { return prompt.say(reason) }
  @held = grip
}

pub fn toggle(grip: Grip) {
  if @held == grip { let_go() } else { lift(grip) }
}

pub fn suggest(move: Move) {
  @held = move.grip
  @suggested = move.to
}

// A pile's key lifts its last card, then each longer run in turn, and then lets go. If the held
// cards are from another pile, it puts them on this one.
pub fn press_key(pile: Pile) {
  if session.game.is_over() { return }
  if @held is some(grip) and grip.pile != pile { return put_on(pile) }
  held_count = if @held is some(grip) { session.game.tableau.gripped(grip).size } else { 0 }
  grips = session.game.tableau.grips(pile)
  if grips.get(held_count) is some(longer) { lift(longer) } else { let_go() }
}

pub fn put_on(to: Pile) {
  grip = @held else return
  move = Move { grip, to }
  if session.game.tableau.allows(move) { return session.make_move(move) }
  let_go()
  if to != grip.pile and words.mismatch(session.game.tableau, move) is some(reason) {
    prompt.say(reason)
  }
}
