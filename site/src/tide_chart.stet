// The day's two tides as a curve, and the coming hours as figures, any of which can be looked at.
import icons { Icon }
import ./game { Game }
import ./spyglass
import ./tides { Hour, Tides, hours_in_a_tide, last_hour }
import ./words

fn hour_x(hour: Hour) -> Int { 6 + hour * 12 }

// The chart goes the same way as the wall, so a longer drop is further down.
fn water_y(day: Tides, hour: Hour) -> Int { day.drop(hour) * 8 - 26 }

fn curve(day: Tides, until: Hour) -> Text {
  List.filled_by(until + 1, hour => "{hour_x(hour)},{water_y(day, hour)}").join(" ")
}

pub view TideChart(game: Game) {
  <section id="tide-table" aria-label="Tide table">
    <header>
      <h2>"Tide table"</h2>
      <span>"Hour {game.hour()} of {last_hour}"</span>
    </header>
    <ol id="hours" aria-label="Fathoms down to the water, hour by hour">
      for ahead in 0..=spyglass.hours_listed {
        <li>
          if ahead == 0 or game.is_over() {
            <div class="hour"><Figures game={game} ahead={ahead}/></div>
          } else {
            <ComingHour game={game} ahead={ahead}/>
          }
        </li>
      }
    </ol>
    <p>
      "Fathoms of rope that each hour needs"
      if game.is_over() { "." } else { ", and how many boats would be in danger." }
    </p>
    <Curve day={game.tides} now={game.hour()}/>
  </section>
}

view Figures(game: Game, ahead: Int) {
  <small>
    if ahead == 0 { "now " } else { "+{ahead} " }
  </small>
  <b>"{game.tides.drop(game.hour() + ahead)} "</b>
}

view ComingHour(game: Game, ahead: Int) {
  hour = game.hour() + ahead
  boats = game.boats_in_danger(hour)
  needs = words.fathoms(game.tides.drop(hour))

  <button
    class="hour plain"
    class.later={ahead > 1}
    aria-label="+{ahead}, hour {hour}: {needs}, {boats.with_noun("boat", "boats")} in danger"
    aria-pressed={ahead == spyglass.ahead}
    on.click={spyglass.look(ahead)}
  >
    <Figures game={game} ahead={ahead}/>
    <span class="count" class.clear={boats == 0}>
      <Icon name={if boats == 0 { icons.check } else { icons.triangle_alert }}/>"{boats}"
    </span>
  </button>
}

view Curve(day: Tides, now: Hour) {
  <svg viewBox="0 0 300 100" role="img" aria-label="The water falls and rises twice">
    <polygon class="sea" points="{curve(day, last_hour)} {hour_x(last_hour)},100 {hour_x(0)},100"/>
    <polyline class="ahead" points={curve(day, last_hour)}/>
    <polyline class="past" points={curve(day, now)}/>
    for turn in 0..=last_hour by hours_in_a_tide / 2 {
      <text x={hour_x(turn)} y={water_y(day, turn) - 9}>"{day.drop(turn)}"</text>
    }
    <circle cx={hour_x(now)} cy={water_y(day, now)} r="5"/>
  </svg>
}
