// The keyboard's shortcuts. One list feeds both the keys and the help.
import widgets/shortcuts { Command }
import ./carrying
import ./hand
import ./hints
import ./session
import ./spyglass
import ./tableau { Pile }

pub type Order = pile(Pile) | draw | undo | redo | hint | look(hours: Int) | let_go

pub const commands: List<Command<Order>> = [
  Command { id: :pile(:rope(0)), label: "Avocet", keys: "1" },
  Command { id: :pile(:rope(1)), label: "Bittern", keys: "2" },
  Command { id: :pile(:rope(2)), label: "Curlew", keys: "3" },
  Command { id: :pile(:rope(3)), label: "Dunlin", keys: "4" },
  Command { id: :pile(:rope(4)), label: "Eider", keys: "5" },
  Command { id: :pile(:rope(5)), label: "Fulmar", keys: "6" },
  Command { id: :pile(:coil), label: "The coil", keys: "c" },
  Command { id: :draw, label: "Draw", keys: "d" },
  Command { id: :undo, label: "Undo", keys: "u" },
  Command { id: :redo, label: "Redo", keys: "r" },
  Command { id: :hint, label: "Hint", keys: "h" },
  Command { id: :look(1), label: "Look later", keys: "right" },
  Command { id: :look(-1), label: "Look sooner", keys: "left" },
  Command { id: :let_go, label: "Let go", keys: "escape" },
]

var listener = shortcuts.Listener()

pub fn press(event: KeyEvent) {
  // A key that's held down mustn't draw hour after hour.
  if event.repeat { return }
  order = @listener.press(event, commands) else return

  // A stray key mustn't take away the cards that are being dragged.
  if carrying.offset is not none and order is not (:let_go | :look(_)) { return }
  match order {
    :pile(pile) => hand.press_key(pile)
    :draw => session.draw()
    :undo => session.undo()
    :redo => session.redo()
    :hint => hints.ask_pilot()
    :look(hours) => spyglass.look(spyglass.ahead + hours)
    :let_go => hand.let_go()
  }
}
