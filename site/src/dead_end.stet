// The notice that's up for the whole of an hour that had no way out, and the way back.
import icons { Icon }
import page
import ./lookout
import ./session
import ./voyage { Voyage }

// The game that Go back led to, and how high the office was until then.
var landing: (Voyage, F64)? = none

// Go back takes notices away. If that shortened a page that's scrolled to its foot, Draw and Redo
// would slide down under the player's finger. So the office keeps its height until the next change.
pub live kept_height = if @landing is some((game, height)) and game == session.current {
  height
} else {
  0.0
}

fn go_back() {
  office = page.rect("#office") else panic("Go back is in the office")
  session.go_back()
  @landing = (session.current, office.height)
}

pub view DeadEnd() {
  <section id="dead-end" role="alert">
    <h2><Icon name={icons.octagon_x}/>"Hour {session.game.hour()} is a dead end"</h2>
    <GoBack/>
  </section>
}

// The button keeps its place while its hour is being found, so that its neighbors don't jump.
pub view GoBack() {
  if lookout.offer != :nothing {
    <button class="go-back primary" disabled={lookout.offer == :searching} on.click={go_back()}>
      if lookout.offer is :go_back(to) {
        "Go back to hour {to.game().hour()}"
      } else {
        "Finding a way back"
      }
    </button>
  }
}
