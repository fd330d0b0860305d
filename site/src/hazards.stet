// What the water does to ropes of given lengths.
import ./fleet { Berth, fleet_size }

// The fathoms between two bollards. A boat swings as far as its slack lets it, so neighbors have
// this much slack to share.
pub const swinging_room = 10

// A gap is numbered by the berth on its left.
pub type Gap = Int where 0 <= it < fleet_size - 1

pub type Hazard = snap(Berth) | collision(Gap)

pub fn Hazard.involves(self, berth: Berth) -> Bool {
  match self {
    :snap(short) => berth == short
    :collision(left) => berth == left or berth == left + 1
  }
}

// A rope that's too short has no slack, and doesn't make room for its neighbor.
pub fn shared_slack(lengths: [Int], drop: Int, gap: Gap) -> Int {
  max(lengths[gap] - drop, 0) + max(lengths[gap + 1] - drop, 0)
}

// Lists the hazards from left to right.
pub fn find(lengths: [Int], drop: Int) -> List<Hazard> {
  require lengths.size == fleet_size
  claim every hazard: Hazard { result.count_of(hazard) <= 1 }
  claim every berth: Berth { result.has(:snap(berth)) == (lengths[berth] < drop) }
  claim every gap: Gap {
    result.has(:collision(gap))
      == (max(lengths[gap] - drop, 0) + max(lengths[gap + 1] - drop, 0) > swinging_room)
  }

  var found = List<Hazard>()
  for berth in 0..fleet_size {
    if lengths[berth] < drop { found.push(:snap(berth)) }
    if berth < fleet_size - 1 and shared_slack(lengths, drop, berth) > swinging_room {
      found.push(:collision(berth))
    }
  }

  found
}
