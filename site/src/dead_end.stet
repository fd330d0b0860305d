// The notice that's up for the whole of an hour that had no way out.
import icons { Icon }
import ./go_back { GoBack }
import ./session

pub view DeadEnd() {
  <section id="dead-end" role="alert">
    <h2><Icon name={icons.octagon_x}/>"Hour {session.game.hour()} is a dead end"</h2>
    <GoBack/>
  </section>
}
