// Opening a deal's link, and copying one.
import browser
import router
import widgets/dialog
import widgets/toasts
import ./link
import ./session
import ./voyage { Deal }
import ./words

live asked = link.read(router.query("tides"), router.query("deal"))

task follow_link {
  restart on @asked

  match @asked {
    :plain => return
    :broken => toasts.show("That link doesn't name a deal.", kind: :warning, duration: 0s)
    :to(tides, number) => {
      deal = voyage.deal(tides, number)
      open_link(deal)

      // The link stays, to be bookmarked, for as long as a reload would leave the game alone.
      await until not open_link.running and link.effect(session.current, deal) != :carry_on
    }
  }

  router.replace("/")
}

action open_link(take deal: Deal) {
  restart if running

  is_wanted = match link.effect(session.current, deal) {
    :carry_on => false
    :deal_at_once => true
    :ask_first => await dialog.confirm(
      "Open {deal.tides.name} deal {deal.number}?",
      detail: words.dealing_ends_game,
      accept: "Erase and deal",
      decline: "Keep this game",
      is_destructive: true,
    )
  }

  if is_wanted { begin_linked(deal) }
}

// This has a name of its own so that two claims in app.stet can say when it may be called.
pub fn begin_linked(take deal: Deal) { _ = session.begin(deal) }

// Another tab has changed the game that a link may be asking about.
pub fn withdraw_question() {
  if not open_link.running { return }
  open_link.stop()
  toasts.show(
    "Another tab has changed the game, so the link wasn't opened.",
    kind: :warning,
    duration: 0s,
  )
}

// A test can't make the browser's own clipboard refuse, but it can stand in for this.
pub port Copier {
  put(text: Str) within forever -> copied | refused
}

pub data BrowserCopier {}

pub BrowserCopier is Copier {
  fn put(self, text: Str) -> Copier.put {
    if await Clipboard.write(text) { :copied } else { :refused }
  }
}

// The link that the browser wouldn't copy.
var refused: Text? = none

pub action copy_link() {
  skip if running

  // Every change to the game is saved, so copying makes none.
  claim never uses Storage

  address = window.origin + window.location.pathname + link.query(session.current.deal)
  if await Copier.put(address) == :copied {
    toasts.show("Link copied.", kind: :success)
  } else {
    @refused = address
  }
}

pub view CopyByHand() {
  if @refused is some(address) {
    <dialog.Dialog aria-label="Copy this link" on.close={@refused = none}>
      <h2>"Copy this link"</h2>
      <p>"This browser wouldn't copy it, so select it and copy it by hand."</p>
      <p id="link">{address}</p>
      <button class="primary" on.click={@refused = none}>"Done"</button>
    </dialog.Dialog>
  }
}
