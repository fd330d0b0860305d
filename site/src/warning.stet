// The harbor warning, as a notice.
import icons { Icon }
import ./game { Game }
import ./words

pub view Warning(game: Game) {
  live is_clear = game.warning().is_empty()

  <section id="warning" class.clear={@is_clear} role="status" aria-label="Harbor warning">
    <h2>
      <Icon name={if @is_clear { icons.circle_check } else { icons.triangle_alert }}/>
      if @is_clear { "No harbor warning" } else { "Harbor warning" }
    </h2>
    <p>{words.next_tide(game)}</p>
    if @is_clear {
      <strong>"Every boat will ride safely."</strong>
    } else {
      <ul>
        for at, hazard in game.warning() key at {
          <li>
            <strong>"{words.threat(hazard)} "</strong><span>{words.margin(game, hazard)}</span>
          </li>
        }
      </ul>
    }
  </section>
}
