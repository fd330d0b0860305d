// Next hour's waterline, and how far each boat could swing from it. The berths are drawn
// `swinging_room` apart, so two swings overlap on screen just when the boats would collide.
import ./fleet { Berth, fleet_size }
import ./game { Game }
import ./hazards { Gap, shared_slack, swinging_room }
import ./layout { Layout }

pub view Forecast(game: Game, layout: Layout) {
  <g class="forecast" style.translate="0 {layout.depth_y(game.next_drop())}px">
    for berth in 0..fleet_size { <Swing game={game} layout={layout} berth={berth}/> }
    <path class="next-line" d="M0 0H{layout.width}"/>
    <g class="next-drop">
      <path d="M0 -20h{layout.gauge_width() * 0.8}l7 20H0z"/>
      <text x={layout.gauge_width() * 0.42} y="-5">"{game.next_drop()}"</text>
    </g>
  </g>
  for gap in 0..fleet_size - 1 { <SharedSlack game={game} layout={layout} gap={gap}/> }
}

view Swing(game: Game, layout: Layout, berth: Berth) {
  live slack = F64(max(game.tableau.length(berth) - game.next_drop(), 0))
  live reach = @slack * layout.berth_width() / F64(swinging_room)

  <path
    class="swing"
    class.fouled={game.warning().any(hazard => hazard is :collision(_) and hazard.involves(berth))}
    d="M-100 0A100 100 0 0 0 100 0"
    style.translate="{layout.berth_x(berth)}px"
    style.scale="{@reach / 100.0} {@slack * layout.fathom() / 100.0}"
  />
}

// A sign between two bollards, with the slack that their boats would have between them.
view SharedSlack(game: Game, layout: Layout, gap: Gap) {
  live width = if layout.is_compact() { 36.0 } else { 76.0 }

  <g
    class="shared"
    class.fouled={game.warning().has(:collision(gap))}
    transform="translate({layout.berth_x(gap) + layout.berth_width() / 2.0} {layout.quay_y() - 19.0})"
  >
    <rect x={-@width / 2.0} width={@width} height="19" rx="4"/>
    <text y="14">
      if not layout.is_compact() { <tspan>"slack "</tspan> }
      "{shared_slack(game.tableau.lengths(), game.next_drop(), gap)}"
      <tspan>"/{swinging_room}"</tspan>
    </text>
  </g>
}
