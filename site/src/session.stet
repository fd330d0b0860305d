// The game that's being played, and what the player is doing in it.
import storage
import ./game { Step }
import ./logbook { Logbook, Win }
import ./lookout
import ./pilot
import ./sharing
import ./start_over
import ./tableau { Grip, Move, Pile }
import ./voyage { Deal, Voyage }
import ./words

const first_voyage = Voyage { deal: voyage.deal(:neap, 1) }

live saved =
  storage.slot("voyage", first_voyage, from_text: voyage.read_save, on.outside_change: abandon())

live saved_wins = storage.slot("logbook", Logbook {})

pub live current = @saved.value
pub live game = @current.game()
pub live logged = @saved_wins.value
pub live is_worth_keeping = @current.is_worth_keeping()

// Held cards stay in their pile until they're put down, so letting go has nothing to undo.
pub var held: Grip? = none

// Where the pilot would put the held cards.
pub var suggested: Pile? = none

// An answer to what the player has just tried.
var remark: Text? = none

// Why the pilot gave up isn't a remark, since the lookout may only report a dead end afterward.
var has_pilot_given_up = false

pub live prompt = if @has_pilot_given_up {
  words.no_advice(lookout.is_dead_end)
} else {
  @remark else words.prompt(@game, @held, lookout.is_dead_end)
}

pub fn let_go() {
  @held = none
  @suggested = none
  @remark = none
  @has_pilot_given_up = false
}

// Whatever the player had begun was meant for the game that another tab has just changed.
fn abandon() {
  let_go()
  start_over.withdraw_question()
  sharing.withdraw_question()
}

pub fn lift(grip: Grip) {
  if @held == grip { return }
  let_go()
  @remark = words.lift_refusal(@game, grip)
  @held = if @remark is none { grip } else { none }
}

pub fn toggle(grip: Grip) {
  if @held == grip { let_go() } else { lift(grip) }
}

// A pile's key lifts its last card, then each longer run in turn, and then lets go. If the held
// cards are from another pile, it puts them on this one.
pub fn reach(pile: Pile) {
  if @game.is_over() { return }
  if @held is some(grip) and grip.pile != pile { return put_on(pile) }
  held_count = if @held is some(grip) { @game.tableau.gripped(grip).size } else { 0 }
  grips = @game.tableau.grips(pile)
  if grips.get(held_count) is some(longer) { lift(longer) } else { let_go() }
}

pub fn put_on(to: Pile) {
  grip = @held else return
  move = Move { grip, to }
  if @game.tableau.allows(move) {
    _ = play(:shift(move))
  } else {
    let_go()
    if to != grip.pile { @remark = words.mismatch(@game.tableau, move) }
  }
}

pub fn draw() {
  if play(:draw) { log_any_win() }
}

fn log_any_win() {
  if not @game.is_won() { return }
  win = Win { deal: @current.deal, moves: @current.move_count() }
  @saved_wins.change(it => it.record(win))
}

pub fn undo() {
  var earlier = copy @current
  earlier.undo()
  _ = change_to(earlier)
}

pub fn go_back() {
  :go_back(to) = lookout.offer else return
  var earlier = copy @current
  earlier.undo_to(to.steps.size)
  if change_to(earlier) { @remark = words.fresh_start(@game) }
}

pub fn redo() {
  var later = copy @current
  was_waiting = later.redo()
  if change_to(later) and was_waiting { log_any_win() }
}

// Returns false if this tab had to catch up instead.
pub fn begin(take deal: Deal) -> Bool { change_to(Voyage { deal }) }

// Returns true if this tab had missed another's play.
pub fn catch_up() -> Bool { not change_to(@current) }

// The pilot hands the player the cards to move, and leaves the move to them.
pub fn ask_pilot() {
  if @game.is_over() { return }
  let_go()
  plan = if lookout.is_dead_end { none } else { pilot.hint(@game) }
  @has_pilot_given_up = plan is none
  moves = plan else return
  @remark = words.advice(@game.tableau, moves)
  if moves.first() is some(move) {
    @held = move.grip
    @suggested = move.to
  }
}

fn play(step: Step) -> Bool {
  var later = copy @current
  is_allowed = later.play(step)
  change_to(later) and is_allowed
}

// Every change to the game comes through here. If another tab has played on unnoticed, the change
// was meant for a game that has gone, so this tab just catches up, and the result is false.
fn change_to(changed: Voyage) -> Bool {
  let_go()
  seen = copy @current
  @saved.change(it => {
    if it != seen { return false }
    overwrite(edit it, seen, changed)
    true
  })
}

// A tab may only write over the very game that it showed.
fn overwrite(edit stored: Voyage, seen: Voyage, changed: Voyage) {
  proved require stored.deal == seen.deal and stored.steps == seen.steps
  proved require stored.waiting == seen.waiting

  stored = changed
}
