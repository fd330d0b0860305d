// Dragging is another way to lift cards and put them down.
import page
import extra/sortable/dragging { Point }
import ./layout { Layout }
import ./session
import ./tableau { Grip }

var pressed_at = Point { x: 0.0, y: 0.0 }

live drag =
  dragging.drag<Grip>(on.lift: session.lift(value), on.drop: drop(), on.cancel: session.let_go())

// How far the held cards have been dragged from their place.
pub live offset: Point? = if @drag.is_lifted {
  Point { x: @drag.pointer.x - @pressed_at.x, y: @drag.pointer.y - @pressed_at.y }
} else {
  none
}

pub fn begin(grip: Grip, event: PointerEvent) {
  // The whole card counts as a handle, so a finger needn't rest on it first.
  if @drag.begin(grip, event.handle, on_handle: true) {
    @pressed_at = Point { x: event.client_x, y: event.client_y }
  }
}

fn drop() {
  // If the cards couldn't be lifted, the reason stays on show.
  if session.held is none { return }
  harbor = page.rect("#harbor") else return
  scene = Layout(harbor.width, harbor.height, session.game.tableau.lengths())
  if scene.pile_at(@drag.pointer.x - harbor.x, @drag.pointer.y - harbor.y) is some(pile) {
    session.put_on(pile)
  } else {
    session.let_go()
  }
}
