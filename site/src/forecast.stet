// A coming hour's waterline, and how far each boat could swing from it. The berths are drawn
// `swinging_room` apart, so two swings overlap on screen just when the boats would collide.
import ./fleet { Berth, fleet_size }
import ./game { Game }
import ./hazards { Gap, shared_slack, swinging_room }
import ./layout { Layout }
import ./tides { Hour }

pub view Forecast(game: Game, layout: Layout, ahead: Int) {
  hour = game.hour() + ahead
  drop = game.tides.drop(hour)

  <g class.later={ahead > 1}>
    <g class="forecast" style.translate="0 {layout.depth_y(drop)}px">
      for berth in 0..fleet_size {
        <Swing game={game} layout={layout} hour={hour} berth={berth}/>
      }
      <path class="next-line" d="M0 0H{layout.width}"/>
      <g class="next-drop">
        <path d="M0 -20h{layout.gauge_width() * 0.8}l7 20H0z"/>
        <text x={layout.gauge_width() * 0.42} y="-5">"{drop}"</text>
      </g>
      if ahead > 1 {
        <g class="how-far">
          <rect width={layout.gauge_width() * 0.8 + 7.0} height="17"/>
          <text x={layout.gauge_width() * 0.4 + 3.0} y="13">"+{ahead}"</text>
        </g>
      }
    </g>
    for gap in 0..fleet_size - 1 {
      <SharedSlack game={game} layout={layout} hour={hour} gap={gap}/>
    }
  </g>
}

view Swing(game: Game, layout: Layout, hour: Hour, berth: Berth) {
  live slack = F64(max(game.tableau.length(berth) - game.tides.drop(hour), 0))
  live half_width = @slack * layout.berth_width() / F64(swinging_room)

  <path
    class="swing"
    class.fouled={game.outlook(hour)
      .any(hazard => hazard is :collision(_) and hazard.involves(berth))}
    d="M-100 0A100 100 0 0 0 100 0"
    style.translate="{layout.berth_x(berth)}px"
    style.scale="{@half_width / 100.0} {@slack * layout.fathom() / 100.0}"
  />
}

// A sign between two bollards, with the slack that their boats would have between them.
view SharedSlack(game: Game, layout: Layout, hour: Hour, gap: Gap) {
  live width = if layout.is_compact() { 36.0 } else { 76.0 }

  <g
    class="shared"
    class.fouled={game.outlook(hour).has(:collision(gap))}
    transform="translate({layout.berth_x(gap) + layout.berth_width() / 2.0} {layout.quay_y() - 19.0})"
  >
    <rect x={-@width / 2.0} width={@width} height="19" rx="4"/>
    <text y="14">
      if not layout.is_compact() { <tspan>"slack "</tspan> }
      "{shared_slack(game.tableau.lengths(), game.tides.drop(hour), gap)}"
      <tspan>"/{swinging_room}"</tspan>
    </text>
  </g>
}
