// The quay, its wall and tide gauge, and the water that climbs them.
import ./fleet { fleet_size }
import ./layout { Area, Layout }

pub view Quay(layout: Layout) {
  live edge = layout.quay_y()

  <defs>
    <pattern id="planks" width="180" height="32" y={layout.deck_y()} patternUnits="userSpaceOnUse">
      <path class="seam" d="M0 .5H180M0 16.5H180M40 0v16M130 16v16"/>
    </pattern>
    <pattern id="stones" width="150" height="56" y={@edge} patternUnits="userSpaceOnUse">
      <path class="pale-stone" d="M0 0h62v28H0zM95 28h55v28H95z"/>
      <path class="seam" d="M0 .5H150M0 28.5H150M.5 0v28M62 0v28M110 0v28M34 28v28M95 28v28"/>
    </pattern>
    <linearGradient id="weed" x2="0" y2="1">
      <stop offset="0" stop-color="#5b6468"/>
      <stop offset="0.22" stop-color="#4d575a"/>
      <stop offset="0.34" stop-color="#36453c"/>
      <stop offset="0.7" stop-color="#22332a"/>
    </linearGradient>
  </defs>
  <rect class="deck" y={layout.deck_y()} width="100%" height={@edge - layout.deck_y()}/>
  <rect fill="url(#planks)" y={layout.deck_y()} width="100%" height={@edge - layout.deck_y()}/>
  <rect fill="url(#weed)" y={@edge} width="100%" height={layout.height - @edge}/>
  <rect fill="url(#stones)" y={@edge} width="100%" height={layout.height - @edge}/>
  <rect class="coping" y={@edge - 7.0} width="100%" height="7"/>
  for berth in 0..fleet_size {
    <g transform="translate({layout.berth_x(berth)} {@edge})">
      <path class="bollard" d="M-9 -5v-11q-5 -1 -4 -4q13 -5 26 0q1 3 -4 4v11z"/>
      <path class="hitch" d="M-9 -13h18M-9 -9h18M0 -9v9"/>
    </g>
  }
}

pub view Water(layout: Layout, drop: Int) {
  live wave_count = (layout.width / 40.0).to_int_clamped(0, 400) + 4
  live surface = "M-80 0q20 -4 40 0" + "t40 0".repeat(@wave_count)

  <defs>
    <linearGradient id="sea" x2="0" y2="1">
      <stop offset="0" stop-color="#3f97a0" stop-opacity="0.88"/>
      <stop offset="0.1" stop-color="#277682"/>
      <stop offset="0.55" stop-color="#123c4e"/>
    </linearGradient>
    <pattern id="ripples" width="240" height="110" patternUnits="userSpaceOnUse">
      <path class="ripple" d="M20 30q9 -4 18 0t18 0M150 62q9 -4 18 0t18 0t18 0M70 98q8 -3 16 0"/>
    </pattern>
  </defs>
  <g class="water" style.translate="0 {layout.depth_y(drop)}px">
    <g class="waves">
      <path fill="url(#sea)" d="{@surface}V{layout.height}H-80z"/>
      <path class="foam" d={@surface}/>
    </g>
    <rect id="water" fill="url(#ripples)" width="100%" height={layout.height}/>
  </g>
}

pub view PileNames(layout: Layout) {
  <PileName area={layout.stock()} name="Stock" is_beside={layout.is_low()}/>
  <PileName area={layout.coil_top()} name="Coil" is_beside={layout.is_low()}/>
}

view PileName(area: Area, name: Str, is_beside: Bool) {
  if is_beside {
    <text class="pile-name beside" x={area.x - 7.0} y={area.y + area.height / 2.0}>{name}</text>
  } else {
    <text class="pile-name" x={area.x + area.width / 2.0} y={area.y - 5.0}>{name}</text>
  }
}

pub view Gauge(layout: Layout) {
  live width = layout.gauge_width() * 0.8
  live spacing = if layout.fathom() < 12.0 { 5 } else { 1 }

  <g class="gauge">
    <rect
      y={layout.quay_y()}
      width={@width}
      height={layout.depth_y(layout.depth) - layout.quay_y()}
    />
    for depth in 1..=layout.depth {
      if depth % @spacing != 0 { continue }
      <path d="M0 {layout.depth_y(depth)}h{@width}"/>
      <text x={@width / 2.0} y={layout.depth_y(depth) - 3.0}>"{depth}"</text>
    }
  </g>
}
