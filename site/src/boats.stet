// The boats, each at the end of its rope.
import ./fleet { Berth, boat_name, fleet_size }
import ./game { Game }
import ./hazards { Gap }
import ./layout { Layout }

// Each boat is drawn about the point where its rope ends, and is this wide at full size.
const beam = 116.0

// Hulls that are this far apart touch, however they heel and bob.
const rafted_spacing = 102.0

const roomy_plate_width = 96.0

table hull(berth: Berth) -> Str {
  0 or 3 => "M-58 20Q0 30 58 18Q54 38 40 46H-44Q-56 38 -58 20z"
  1 or 4 => "M-58 26H20L58 16L44 46H-52z"
  else   => "M-58 15L-24 25H58L53 46H-40Q-54 34 -58 15z"
}

table cabin(berth: Berth) -> Str {
  0    => "M-44 26V13H-18L-11 27z"
  1    => "M-46 27V6H-49V3H-13L-16 6L-12 27z"
  2    => "M14 26V7H11V4H44V7H41V26z"
  3    => "M10 27Q26 4 46 23z"
  4    => "M-52 27V14H-38V6H-16L-10 27z"
  else => "M10 26L15 8H36V15H52V26z"
}

table portholes(berth: Berth) -> Str {
  0    => "M-36 19h0M-25 19h0"
  1    => "M-38 13h2M-26 13h2"
  2    => "M22 14h0M33 14h0"
  3    => "M27 20h0"
  4    => "M-31 13h0M-22 13h0M-45 20h0"
  else => "M21 15h7M44 20h0"
}

table mast_x(berth: Berth) -> F64 {
  0 or 1 or 4 => 48.0
  else        => -50.0
}

// Boats that are linked by collisions lie side by side. One that has hit nothing is its own raft.
data Raft { first: Berth, last: Berth }

fn raft_of(game: Game, berth: Berth) -> Raft {
  var first = berth, last = berth
  while first > 0 and game.mishaps.has(:collision(first - 1)) { first -= 1 }
  while last < fleet_size - 1 and game.mishaps.has(:collision(last)) { last += 1 }
  Raft { first, last }
}

// How many fathoms down a boat is drawn. It stays afloat while its rope is being worked on, however
// short that is. It drifts off if the rope snaps, and comes alongside the deepest boat of its raft.
fn boat_depth(game: Game, berth: Berth) -> Int {
  raft = raft_of(game, berth)
  var depth = game.drop()
  for member in raft.first..=raft.last {
    is_adrift = game.mishaps.has(:snap(member))
    depth = max(depth, if is_adrift { game.drop() + 2 } else { game.tableau.length(member) })
  }

  depth
}

// How far a boat has swung to the right, toward the middle of its raft. The unit is half of the
// water that's between two hulls at their berths.
fn lurch(game: Game, berth: Berth) -> Int {
  raft = raft_of(game, berth)
  (raft.last - berth) - (berth - raft.first)
}

// Neighbors that have collided lie at one depth, and have closed all the water between them. No
// others come any closer than their berths.
pub proof fn collided_boats_meet(game: Game, gap: Gap) {
  claim if game.mishaps.has(:collision(gap)) {
    boat_depth(game, gap) == boat_depth(game, gap + 1)
      and lurch(game, gap) - lurch(game, gap + 1) == 2
  } else {
    lurch(game, gap) <= 0 <= lurch(game, gap + 1)
  }
}

pub view Boat(game: Game, layout: Layout, berth: Berth) {
  live length = game.tableau.length(berth)
  live scale = min(layout.largest_boat(), layout.berth_width() * 0.92 / beam)
  live clearance = (layout.berth_width() - rafted_spacing * @scale) / 2.0
  live x = layout.berth_x(berth) + F64(lurch(game, berth)) * @clearance
  live y = layout.depth_y(boat_depth(game, berth))
  live is_adrift = game.mishaps.has(:snap(berth))
  live raft = raft_of(game, berth)
  live is_rafted = @raft.first < @raft.last
  live room = if @is_rafted { rafted_spacing * @scale } else { layout.berth_width() }

  if not @is_adrift {
    <path
      class="tether"
      class.frayed={@length < game.drop()}
      d="M{layout.berth_x(berth)} {layout.depth_y(@length)}L{@x} {@y}"
    />
  }
  <g
    class="boat berth-{berth}"
    class.warned={game.warning().any(hazard => hazard.involves(berth))}
    class.wrecked={game.mishaps.any(mishap => mishap.involves(berth))}
    style.translate="{@x}px {@y}px"
  >
    // One that drifts off alone is drawn smaller, so that it doesn't heel into a neighbor.
    <g transform="scale({if @is_adrift and not @is_rafted { 0.9 * @scale } else { @scale }})">
      <Craft berth={berth}/>
    </g>
    <Nameplate
      berth={berth}
      length={@length}
      top={52.0 * @scale}
      room={@room}
      is_compact={layout.is_compact()}
    />
  </g>
}

view Craft(berth: Berth) {
  <g class="craft">
    <path class="mast" d="M{mast_x(berth)} 24V-14"/>
    <path class="pennant" d="M{mast_x(berth)} -14l{mast_x(berth) / 4.0} 4L{mast_x(berth)} -6z"/>
    <path class="cabin" d={cabin(berth)}/>
    <path class="portholes" d={portholes(berth)}/>
    <path class="painter" d="M0 -3V28"/>
    <path class="hull" d={hull(berth)}/>
    <path class="strake" d="M-48 35H46"/>
  </g>
  <path class="wake" d="M-56 46q7 -3 14 0t14 0t14 0t14 0t14 0t14 0t14 0t14 0"/>
}

// `room` is how far it is to the nearest other plate, from middle to middle.
view Nameplate(berth: Berth, length: Int, top: F64, room: F64, is_compact: Bool) {
  <g class="nameplate" transform="translate(0 {top})">
    if is_compact or room <= roomy_plate_width {
      width = min(48.0, room - 1.0)
      <rect x={-width / 2.0} width={width} height="35" rx="8"/>
      <text y="13" style.font-size="{min(12.0, width * 0.28)}px">
        "{boat_name(berth)} " <tspan x="0" y="30">"{length}"</tspan>
      </text>
    } else {
      <rect x={-roomy_plate_width / 2.0} y="2" width={roomy_plate_width} height="26" rx="13"/>
      <text y="21">"{boat_name(berth)} " <tspan dx="3">"{length}"</tspan></text>
    }
  </g>
}
