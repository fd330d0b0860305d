// Dragging is another way to lift cards and put them down.
import page
import extra/sortable/dragging { Point }
import ./game { Game }
import ./hand
import ./layout { Layout }
import ./session
import ./tableau { Grip }

// A grip names a place, so it only means the cards that were pressed while the game is as it was.
data Press { game: Game, grip: Grip, at: Point }

var press: Press? = none

// Points are measured from the harbor's corner, since the page may scroll during a drag.
var corner = Point { x: 0.0, y: 0.0 }

task follow_harbor {
  await page.watch_rect("#harbor", found => {
    if found is some(rect) { @corner = Point { x: rect.x, y: rect.y } }
  })
}

live drag = dragging.drag<Grip>(on.lift: lift(value), on.drop: drop(), on.cancel: hand.let_go())
live pointer = Point { x: @drag.pointer.x - @corner.x, y: @drag.pointer.y - @corner.y }
live holds_pressed_cards = @press?.game == session.game and @press?.grip == hand.held

// The page doesn't scroll under a finger that has hold of a card.
pub live is_pressed = @drag.is_pressed

// How far the held cards have been dragged from their place.
pub live offset: Point? = if @drag.is_lifted and @holds_pressed_cards and @press is some(press) {
  Point { x: @pointer.x - press.at.x, y: @pointer.y - press.at.y }
} else {
  none
}

// card_face.css draws a held card this far from its button.
const held_nudge = Point { x: 3.0, y: 7.0 }

// A card's button also gets the presses on its boat, and a browser gives it any touch that's near.
fn is_on_card(grip: Grip, event: PointerEvent) -> Bool {
  is_held = hand.held is some(held) and held.covers(grip)
  nudge = if is_held { held_nudge } else { Point { x: 0.0, y: 0.0 } }
  0.0 <= event.x <= event.width + nudge.x and 0.0 <= event.y <= event.height + nudge.y
}

pub fn begin(grip: Grip, event: PointerEvent) {
  // A finger or a pen that begins off the card may be scrolling.
  if (event.touch or event.pen) and not is_on_card(grip, event) { return }

  // The whole card counts as a handle, so a finger needn't rest on it first.
  if @drag.begin(grip, event.handle, on_handle: true) {
    at = Point { x: event.client_x - @corner.x, y: event.client_y - @corner.y }
    @press = Press { game: session.game, grip, at }
  }
}

fn lift(grip: Grip) {
  if @press?.game == session.game { hand.lift(grip) }
}

fn drop() {
  // If the cards couldn't be lifted, the reason stays on show.
  if not @holds_pressed_cards { return }
  harbor = page.rect("#harbor") else return
  scene = Layout(harbor.width, harbor.height, session.game.tableau.lengths())
  if scene.pile_at(@drag.pointer.x - harbor.x, @drag.pointer.y - harbor.y) is some(pile) {
    hand.put_on(pile)
  } else {
    hand.let_go()
  }
}
