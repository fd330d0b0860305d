// The tide tables. The drop is the distance in fathoms from the top of the quay to the water.
import json { Json }

pub const hours_in_a_tide = 12
pub const last_hour = 2 * hours_in_a_tide

pub type Hour = Int where 0 <= it <= last_hour

// These are the game's three levels.
pub table Tides | title: Str       | moves_an_hour: u8 {
  neap          | "Neap tides"     | 4
  middling      | "Middling tides" | 4
  spring        | "Spring tides"   | 3
}

pub Tides is Json

// Each day starts at high water, and its second tide goes out further than its first. The water
// stands slack at each turn.
const neap_drops: [u8; 25] = [
  7, 8, 9, 10, 11, 11, 11, 10, 9, 8, 7, 7,
  7, 8, 9, 11, 12, 13, 13, 12, 11, 9, 8, 7, 7,
]

const middling_drops: [u8; 25] = [
  6, 7, 8, 10, 11, 12, 12, 11, 10, 8, 7, 6,
  6, 7, 9, 11, 12, 13, 13, 12, 10, 8, 7, 6, 6,
]

const spring_drops: [u8; 25] = [
  6, 7, 9, 11, 12, 13, 13, 12, 10, 8, 7, 6,
  6, 7, 9, 11, 13, 14, 14, 13, 11, 9, 7, 6, 6,
]

pub fn Tides.drop(self, hour: Hour) -> Int {
  match self {
    :neap => neap_drops[hour]
    :middling => middling_drops[hour]
    :spring => spring_drops[hour]
  }
}

pub fn Tides.high_water(self) -> Int { @drop(0) }

pub fn Tides.lowest_water(self) -> Int { @drop(last_hour - hours_in_a_tide / 2) }
