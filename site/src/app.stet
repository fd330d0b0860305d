import widgets/dialog
import widgets/toasts
import ./dead_end { DeadEnd }
import ./harbor { Harbor }
import ./helm { Helm }
import ./help { Help }
import ./keys
import ./link
import ./lookout
import ./new_game { NewGame }
import ./office { Office }
import ./outcome { Outcome }
import ./session
import ./sharing { BrowserCopier, Copier, CopyByHand }
import ./spyglass
import ./start_over
import ./tide_chart { TideChart }
import ./voyage
import ./warning { Outlook, Warning }

with Copier = BrowserCopier {}

// Start over erases nothing until the player has agreed.
claim before start_over.erase_game() { dialog.confirm returned true }

// A link's cards come from the same function as New game's.
claim before sharing.begin_linked(deal) { voyage.deal returned deal }

// A link only erases a game that has nothing to lose, unless the player has agreed.
claim before sharing.begin_linked(_) {
  link.effect returned :deal_at_once or dialog.confirm returned true
}

view Page() {
  var is_choosing_deal = false
  var is_reading_help = false

  <main class="dark" on.keydown={keys.press(event)}>
    <header>
      <h1>"Slack Water " <i>"Patience"</i></h1>
      <p id="deal">"{session.game.tides.title}, deal {session.current.deal.number}"</p>
      <p class="premise">
        "Each column is a mooring rope. Keep it long enough to reach the water, but not so slack "
        "that neighbors collide."
      </p>
    </header>
    <Harbor/>
    <Office>
      if session.game.is_over() { <Outcome on.new_game={@is_choosing_deal = true}/> }
      <Helm/>
      <TideChart game={session.game}/>
      if not session.game.is_over() {
        <div class="notices">
          if lookout.is_dead_end { <DeadEnd/> }
          <Warning game={session.game}/>
          if spyglass.ahead > 1 { <Outlook game={session.game} ahead={spyglass.ahead}/> }
        </div>
      }
      <footer>
        <button on.click={@is_reading_help = true}>"How to play"</button>
        <button on.click={@is_choosing_deal = true}>"New game"</button>
        <button on.click={sharing.copy_link()}>"Copy link"</button>
      </footer>
    </Office>
    if @is_choosing_deal { <NewGame on.close={@is_choosing_deal = false}/> }
    if @is_reading_help {
      <Help moves_an_hour={session.game.tides.moves_an_hour} on.close={@is_reading_help = false}/>
    }
    <CopyByHand/>
    <dialog.ConfirmDialog/>
    <toasts.ToastList/>
  </main>
}
