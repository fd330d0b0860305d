// The hour's moves, a line on what to do next, and the buttons that drive the game.
import icons { Icon }
import ./hints
import ./prompt
import ./session
import ./tides { last_hour }

pub view Helm() {
  live is_safe = session.game.warning().is_empty()
  live moves_left: Int = if session.game.is_over() { 0 } else { session.game.moves_left }

  <section id="helm" aria-label="Controls">
    <p id="moves-left">
      <b id="hour">"Hour {session.game.hour()} of {last_hour}"</b>
      <strong>"{@moves_left.with_noun("move", "moves")} left this hour"</strong>
      for move in 0..session.game.tides.moves_an_hour {
        <span class="token" class.used={move >= @moves_left}></span>
      }
    </p>
    <p id="prompt" role="status">{prompt.text}</p>
    <div class="buttons">
      <button
        class="draw"
        class.primary={@is_safe}
        class.risky={not @is_safe}
        disabled={session.game.is_over()}
        on.click={session.draw()}
      >
        if @is_safe { "Draw" } else { "Draw anyway" }
      </button>
      <button disabled={session.current.steps.is_empty()} on.click={session.undo()}>
        <Icon name={icons.undo_2}/>"Undo"
      </button>
      <button disabled={session.current.waiting.is_empty()} on.click={session.redo()}>
        <Icon name={icons.redo_2}/>"Redo"
      </button>
      <button disabled={session.game.is_over()} on.click={hints.ask_pilot()}>
        <Icon name={icons.compass}/>"Hint"
      </button>
    </div>
  </section>
}
