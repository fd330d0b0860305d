// The town behind the quay. It's drawn upward from the deck, in hundredths of the sky's height.
import random
import ./layout { Layout }

data House { key x: Int, width: Int, height: Int, color: Int }

const houses = build_street()

fn build_street() -> List<House> {
  var rng = random.new(7), street = List<House>(), x = -8
  for at in 0..100 {
    house = House { x, width: rng.between(28, 42), height: rng.between(22, 40), color: at % 5 }
    street.push(house)
    x += house.width + if rng.chance(0.25) { rng.between(14, 60) } else { 0 }
  }

  street
}

fn town_scale(layout: Layout) -> F64 { layout.deck_y() / 100.0 }

fn lighthouse_x(layout: Layout) -> F64 { layout.width / town_scale(layout) - 50.0 }

fn houses_in_view(layout: Layout) -> List<House> {
  houses.filter(house => F64(house.x + house.width) < lighthouse_x(layout) - 40.0)
}

fn windows(layout: Layout) -> Text {
  var path = "M{lighthouse_x(layout) - 5.0} -76h10v9h-10z"
  for house in houses_in_view(layout) {
    for y in 15..house.height by 14 {
      for x in [house.x + 6, house.x + house.width - 11] { path.add("M{x} {-y}h5v7h-5z") }
    }
  }

  path
}

view Street(layout: Layout, children: view(), ...g) {
  <g transform="translate(0 {layout.deck_y()}) scale({town_scale(layout)})" ...>children()</g>
}

pub view Town(layout: Layout) {
  <Street class="town" layout={layout}>
    <path class="far-hills" d="M0 -44q130 22 260 0{"t260 0".repeat(16)}V0H0z"/>
    <path class="hills" d="M0 -26q90 -26 180 0{"t180 0".repeat(24)}V0H0z"/>
    for house in houses_in_view(layout) {
      <path class="wall-{house.color}" d="M{house.x} 0v{-house.height}h{house.width}V0z"/>
      <path
        class="roof"
        d="M{house.x - 1} {-house.height}l6 -11h3v-5h4v5h{house.width - 17}l6 11z"
      />
    }
    <g transform="translate({lighthouse_x(layout)} 0)">
      <path class="wall-0" d="M-13 0L-7 -66H7L13 0z"/>
      <path class="stripes" d="M-12 -11l1 -11h22l1 11zM-9.5 -38l1 -11h17l1 11z"/>
      <path class="roof" d="M-10 -64v-3h20v3zM-8 -76l8 -8l8 8z"/>
    </g>
    <path class="roof" d={windows(layout)}/>
  </Street>
}

// This darkens the quay and the water, and lights the windows.
pub view Nightfall(layout: Layout) {
  <g class="nightfall">
    <rect y={layout.deck_y()} width="100%" height="100%"/>
    if not layout.is_low() {
      <Street layout={layout}><path class="lamps" d={windows(layout)}/></Street>
    }
  </g>
}
