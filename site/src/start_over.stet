// Start over, and the question that it asks first.
import widgets/dialog
import ./session

pub action ask() {
  skip if running

  // A tab that was behind doesn't ask about a game that has gone.
  if session.catch_up() { return }
  is_agreed = await dialog.confirm(
    "Start over?",
    detail: "Undo can still rescue this game. Starting over erases it.",
    accept: "Erase and start over",
    decline: "Keep this game",
    is_destructive: true,
  )
  if is_agreed { erase_game() }
}

pub fn withdraw_question() { ask.stop() }

// This has a name of its own so that a claim in app.stet can say when it may be called.
pub fn erase_game() { _ = session.begin(session.current.deal) }
