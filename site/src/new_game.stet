// The dialog for choosing the tides and a deal.
import locale
import widgets/dialog
import ./office
import ./session
import ./spyglass
import ./tides { Tides }
import ./voyage { DealNumber }
import ./wins
import ./words

// A random deal's number is short enough to tell a friend.
const random_deals = 9999

fn todays_number() -> DealNumber? {
  today = try locale.local_date(Clock.now())
  DealNumber.of(Int(today.year) * 10_000 + Int(today.month) * 100 + today.day)
}

pub view NewGame(on.close) {
  var level = session.game.tides
  var number = DealNumber.of(Random.below(random_deals) + 1)

  fn repeat_current() {
    @level = session.current.deal.tides
    @number = session.current.deal.number
  }

  fn deal() {
    chosen = @number else return

    // A tab that had to catch up keeps the dialog open, which warns of a game worth keeping.
    if not session.begin(voyage.deal(@level, chosen)) { return }
    spyglass.lower()
    on.close()
    office.show_deal()
  }

  <dialog.Dialog aria-label="New game" on.close={on.close()}>
    <form on.submit={deal()}>
      // If a field had the focus, a second Enter would deal before the warning could be read.
      <h2
        tabindex={if session.is_worth_keeping { -1 } else { none }}
        autofocus={session.is_worth_keeping}
      >
        "New game"
      </h2>
      if session.is_worth_keeping {
        <strong class="caution" role="alert">{words.dealing_ends_game}</strong>
      }
      <div class="levels" role="radiogroup" aria-label="Tides">
        for choice in Tides.all {
          <Level level={choice} is_chosen={@level == choice} on.choose={@level = choice}/>
        }
      </div>
      <div class="numbers">
        <label>"Deal number" <input inputmode="numeric" required value={edit @number}/></label>
        <button type="button" on.click={@number = todays_number()}>"Today's"</button>
        <button type="button" on.click={repeat_current()}>"Same again"</button>
      </div>
      <p class="muted">
        "Every deal can be won. The same tides and number give a friend the same cards."
      </p>
      <footer>
        <button type="button" on.click={on.close()}>"Cancel"</button>
        // The first half of a double click may only just have brought up the warning.
        <button class="primary" on.click={if event.click_count > 1 { event.prevent_default() }}>
          "Deal"
        </button>
      </footer>
    </form>
  </dialog.Dialog>
}

view Level(level: Tides, is_chosen: Bool, on.choose) {
  live range = level.lowest_water() - level.high_water()

  <label class="level">
    <input
      type="radio"
      name="tides"
      value={level.name}
      checked={is_chosen}
      on.change={on.choose()}
    />
    <strong>{level.title}</strong>
    <small class="record">{wins.logged.summary(level)}</small>
    <small class="terms">
      "The water falls up to {@range} fathoms. {level.moves_an_hour} moves an hour."
    </small>
  </label>
}
