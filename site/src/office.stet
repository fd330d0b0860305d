// The panel that has the controls and the notices, and all that the page does to keep things in
// view. layouts.css says whether it scrolls alone, or with the page.
import page
import ./session
import ./voyage { Voyage }

// The game for which the office has to keep a height, and that height.
var kept: (Voyage, F64)? = none

pub view Office(children: view()) {
  live kept_height = if @kept is some((game, height)) and game == session.current {
    height
  } else {
    0.0
  }

  <aside id="office" style.--kept-height="{@kept_height}px">children()</aside>
}

// Makes a change to the game that takes notices away. If that shortened a page that's scrolled to
// its foot, Draw and Redo would slide down under the player's finger. So in the upright layout, the
// office keeps its height until the next change.
pub fn keep_height(change: fn()) {
  before = page.rect("#office") else panic("the office is always drawn")
  change()
  @kept = (session.current, before.height)
}

// In a small window, New game is far below the controls and the cards.
pub fn show_deal() {
  scroll_to_top("office")
  Window.scroll_to("harbor")
}

// The placard is at the top of the office or of the page, and either may have been scrolled. Its
// buttons can still be out of view from there, if the window is very low or has been zoomed.
pub fn show_placard() {
  scroll_to_top("office")
  scroll_to_top("html")
  Window.scroll_into_view("what-next")
}

fn scroll_to_top(id: Str) { Window.scroll(id, 0, 0) }
