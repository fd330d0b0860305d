// The game that's being played, and every change to it. The browser keeps it, and tabs share it.
import storage
import ./game { Step }
import ./hand
import ./sharing
import ./start_over
import ./tableau { Move }
import ./voyage { Deal, Voyage }
import ./wins

const first_voyage = Voyage { deal: voyage.deal(:neap, 1) }

live saved =
  storage.slot("voyage", first_voyage, from_text: voyage.read_save, on.outside_change: abandon())

pub live current = @saved.value
pub live game = @current.game()
pub live is_worth_keeping = @current.is_worth_keeping()

// Whatever the player had begun was meant for the game that another tab has just changed.
fn abandon() {
  hand.let_go()
  start_over.withdraw_question()
  sharing.withdraw_question()
}

pub fn make_move(move: Move) { _ = play(:shift(move)) }

pub fn draw() {
  if play(:draw) { wins.log_if_won() }
}

fn play(step: Step) -> Bool {
  var later = copy @current
  is_allowed = later.play(step)
  change_to(later) and is_allowed
}

pub fn undo() {
  var earlier = copy @current
  earlier.undo()
  _ = change_to(earlier)
}

// Returns false if this tab had to catch up instead.
pub fn undo_to(taken: Size) -> Bool {
  var earlier = copy @current
  earlier.undo_to(taken)
  change_to(earlier)
}

pub fn redo() {
  var later = copy @current
  was_waiting = later.redo()
  if change_to(later) and was_waiting { wins.log_if_won() }
}

// Returns false if this tab had to catch up instead.
pub fn begin(take deal: Deal) -> Bool { change_to(Voyage { deal }) }

// Returns true if this tab had missed another's play.
pub fn catch_up() -> Bool { not change_to(@current) }

// Every change to the game comes through here. If another tab has played on unnoticed, the change
// was meant for a game that has gone, so this tab just catches up, and the result is false.
fn change_to(changed: Voyage) -> Bool {
  hand.let_go()
  seen = copy @current
  @saved.change(it => {
    if it != seen { return false }
    overwrite(edit it, seen, changed)
    true
  })
}

// A tab may only write over the very game that it showed.
fn overwrite(edit stored: Voyage, seen: Voyage, changed: Voyage) {
  proved require stored.deal == seen.deal and stored.steps == seen.steps
  proved require stored.waiting == seen.waiting

  stored = changed
}
