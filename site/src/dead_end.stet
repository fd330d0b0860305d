// The notice that's up for the whole of an hour that had no way out, and the way back.
import icons { Icon }
import ./lookout
import ./session

pub view DeadEnd() {
  <section id="dead-end" role="alert">
    <h2><Icon name={icons.octagon_x}/>"Hour {session.game.hour()} is a dead end"</h2>
    <GoBack/>
  </section>
}

// The button keeps its place while its hour is being found, so that its neighbors don't jump.
pub view GoBack() {
  if lookout.offer != :nothing {
    <button
      class="go-back primary"
      disabled={lookout.offer == :searching}
      on.click={session.go_back()}
    >
      if lookout.offer is :go_back(to) {
        "Go back to hour {to.game().hour()}"
      } else {
        "Finding a way back"
      }
    </button>
  }
}
