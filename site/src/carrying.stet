// Dragging is another way to lift cards and put them down.
import page
import extra/sortable/dragging { Point }
import ./game { Game }
import ./layout { Layout }
import ./session
import ./tableau { Grip }

// A grip names a place, so it only means the cards that were pressed while the game is as it was.
data Press { game: Game, grip: Grip, at: Point }

var press: Press? = none

// Points are measured from the harbor's corner, since the page may scroll during a drag.
var corner = Point { x: 0.0, y: 0.0 }

task follow_harbor {
  await page.watch_rect("#harbor", found => {
    if found is some(rect) { @corner = Point { x: rect.x, y: rect.y } }
  })
}

live drag = dragging.drag<Grip>(on.lift: lift(value), on.drop: drop(), on.cancel: session.let_go())
live pointer = Point { x: @drag.pointer.x - @corner.x, y: @drag.pointer.y - @corner.y }
live holds_pressed_cards = @press?.game == session.game and @press?.grip == session.held

// How far the held cards have been dragged from their place.
pub live offset: Point? = if @drag.is_lifted and @holds_pressed_cards and @press is some(press) {
  Point { x: @pointer.x - press.at.x, y: @pointer.y - press.at.y }
} else {
  none
}

pub fn begin(grip: Grip, event: PointerEvent) {
  // The whole card counts as a handle, so a finger needn't rest on it first.
  if @drag.begin(grip, event.handle, on_handle: true) {
    at = Point { x: event.client_x - @corner.x, y: event.client_y - @corner.y }
    @press = Press { game: session.game, grip, at }
  }
}

fn lift(grip: Grip) {
  if @press?.game == session.game { session.lift(grip) }
}

fn drop() {
  // If the cards couldn't be lifted, the reason stays on show.
  if not @holds_pressed_cards { return }
  harbor = page.rect("#harbor") else return
  scene = Layout(harbor.width, harbor.height, session.game.tableau.lengths())
  if scene.pile_at(@drag.pointer.x - harbor.x, @drag.pointer.y - harbor.y) is some(pile) {
    session.put_on(pile)
  } else {
    session.let_go()
  }
}
