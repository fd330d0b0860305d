// The player's logbook, as the browser keeps it.
import storage
import ./logbook { Logbook, Win }
import ./session

live saved = storage.slot("logbook", Logbook {})

pub live logged = @saved.value

pub fn log_if_won() {
  if not session.game.is_won() { return }
  win = Win { deal: session.current.deal, moves: session.current.move_count() }
  @saved.change(it => it.record(win))
}
