import ./harbor { Harbor }
import ./helm { Helm }
import ./new_game { NewGame }
import ./session
import ./tide_chart { TideChart }
import ./warning { Warning }

view Page() {
  var is_choosing_deal = false

  <main class="dark" on.keydown.escape={session.let_go()}>
    <header>
      <h1>"Slack Water " <i>"Patience"</i></h1>
      <p id="deal">"{session.game.tides.title}, deal {session.current.deal.number}"</p>
    </header>
    <Harbor on.new_game={@is_choosing_deal = true}/>
    <aside>
      <Helm/>
      if not session.game.is_over() { <Warning game={session.game}/> }
      <TideChart game={session.game}/>
      <footer>
        <button on.click={@is_choosing_deal = true}>"New game"</button>
      </footer>
    </aside>
    if @is_choosing_deal { <NewGame on.close={@is_choosing_deal = false}/> }
  </main>
}
