// The harbor warning and a later hour's outlook, as notices.
import icons { Icon }
import ./game { Game }
import ./words

pub view Warning(game: Game) {
  live is_clear = game.warning().is_empty()

  <section id="warning" class.clear={@is_clear} role="status" aria-label="Harbor warning">
    <h2>
      <Icon name={if @is_clear { icons.circle_check } else { icons.triangle_alert }}/>
      if @is_clear { "No harbor warning" } else { "Harbor warning" }
    </h2>
    <p>{words.next_tide(game)}</p>
    if @is_clear {
      <strong>"Every boat will ride safely."</strong>
    } else {
      <ul>
        for at, hazard in game.warning() key at {
          <Line
            threat={words.threat(hazard, "will")}
            margin={words.margin(game, hazard, game.next_drop())}
          />
        }
      </ul>
    }
  </section>
}

pub view Outlook(game: Game, ahead: Int) {
  hour = game.hour() + ahead
  drop = game.tides.drop(hour)
  found = game.outlook(hour)

  <section id="outlook" role="status" aria-label="Outlook">
    <h2><Icon name={icons.telescope}/>"Outlook for hour {hour}"</h2>
    <p>"In {ahead} draws, the water is {words.fathoms(drop)} down."</p>
    if found.is_empty() {
      <strong>"Every boat would ride safely."</strong>
    } else {
      <ul>
        for at, hazard in found key at {
          <Line threat={words.threat(hazard, "would")} margin={words.margin(game, hazard, drop)}/>
        }
      </ul>
    }
  </section>
}

view Line(threat: Str, margin: Str) {
  <li><strong>"{threat} "</strong><span>{margin}</span></li>
}
