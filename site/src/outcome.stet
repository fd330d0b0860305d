// The placard that goes up when a game ends. It leaves the boats in view.
import ./go_back { GoBack }
import ./office
import ./session
import ./start_over
import ./words

pub view Outcome(on.new_game) {
  task come_into_view { office.show_placard() }

  <section id="outcome" class="light" class.lost={session.game.is_lost()} role="alert">
    if session.game.is_won() { <Victory on.new_game={on.new_game()}/> } else { <Wreck/> }
  </section>
}

view Victory(on.new_game) {
  <h2>"The fleet is safe"</h2>
  <p>"You brought six boats through two tides in {session.current.move_count()} moves."</p>
  <div id="what-next"><button class="primary" on.click={on.new_game()}>"Play another"</button></div>
}

view Wreck() {
  <h2>"Trouble in hour {session.game.hour()}"</h2>
  <p>{session.game.mishaps.map(words.mishap).join(" ")}</p>
  <div id="what-next">
    <GoBack/>
    <button on.click={session.undo()}>"Take back the draw"</button>
    <button on.click={start_over.ask()}>"Start over"</button>
  </div>
}
