import ./harbor { Harbor }
import ./helm { Helm }
import ./session
import ./tide_chart { TideChart }
import ./warning { Warning }

view Page() {
  <main class="dark" on.keydown.escape={session.let_go()}>
    <header><h1>"Slack Water " <i>"Patience"</i></h1></header>
    <Harbor/>
    <aside>
      <Helm/>
      if not session.game.is_over() { <Warning game={session.game}/> }
      <TideChart game={session.game}/>
    </aside>
  </main>
}
