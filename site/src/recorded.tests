// What the first release did on each level. People's saves and deal numbers depend on it, so a test
// that disagrees with this file has found a change that would reach them. Don't record it afresh.
import ./tides { Tides }

pub data Recording {
  seed: Int,
  drops: List<Int>,

  // The pilot's win of deal 1. "o6C" takes the coil's cards from position 6 to Curlew, and "-"
  // draws.
  steps: Text,
  move_count: Int,

  // A digit for each of deals 1 to 40, with how many shuffles were passed over for it.
  passed_over: Text,

  // CRC-32s of those deals' cards, and of how the pilot played the shuffles with seeds 0 to 39.
  cards_checksum: u32,
  pilot_checksum: u32,
}

pub fn recording(level: Tides) -> Recording {
  match level {
    :neap => Recording {
      seed: 1,
      drops: [7, 8, 9, 10, 11, 11, 11, 10, 9, 8, 7, 7, 7, 8, 9, 11, 12, 13, 13, 12, 11, 9, 8, 7, 7],
      steps: """
        o6C - o6D - - - - - - - A4o D2o - - - B3A - o18D o17A - o17C - o17B C1F o16C o15E - o15C
        - - - F3o o19F C2o - F3o A4o o23A E2F - F2o B3o D2o - - - -
        """,
      move_count: 23,
      passed_over: "0000100000001000110001000001001000001000",
      cards_checksum: 0x7492ff59,
      pilot_checksum: 0xf162cf86,
    }
    :middling => Recording {
      seed: 1,
      drops: [
        6, 7, 8, 10, 11, 12, 12, 11, 10, 8, 7, 6, 6, 7, 9, 11, 12, 13, 13, 12, 10, 8, 7, 6, 6,
      ],
      steps: """
        F1C B2F E2D - o7C o6E o5A o4F - o4B D2A o3D - - - - - A6o C2o E2o - D1o B2D - - - -
        D1B o18D o17D - D2C A5D o17A - o17E D2F o16D - - A4F F3A o17B o16F - o16C B3o -
        A5o D2A F3D - A5o C3A D2o C2o - B2o D1o F2D E2o - - - -
        """,
      move_count: 41,
      passed_over: "0100000000000000001300020000000000000000",
      cards_checksum: 0xe5b1c4f3,
      pilot_checksum: 0x5d463d98,
    }
    :spring => Recording {
      seed: 500_000_001,
      drops: [
        6, 7, 9, 11, 12, 13, 13, 12, 10, 8, 7, 6, 6, 7, 9, 11, 13, 14, 14, 13, 11, 9, 7, 6, 6,
      ],
      steps: """
        E1C o6E o5B - o5F o4A o3D - B2C o3B o2E - E2F o2E - - - - E2o C3o A4F - D1o B2D F2o - - -
        A3F - E1A o20E o19C - o19B F2D o18F - o18C o17E o16D - E2F o16E - - - - D2o E2D C4o -
        A3o B2o D2A - C0o F2C A3o - - -
        """,
      move_count: 38,
      passed_over: "5321000201004210022700146114231010020402",
      cards_checksum: 0x3cfc824a,
      pilot_checksum: 0xcfe86ca1,
    }
  }
}

// A save of deal 1, as the first release wrote it. It's spelled out here, and not encoded by the
// program, so that a change of format shows.
pub fn save(level: Tides, steps: Str) -> Text {
  deal = "\"tides\":\"{level.name}\",\"number\":1,\"seed\":{recording(level).seed}"
  "\{\"deal\":\{{deal}},\"steps\":[{steps.words().list().map(saved_step).join(",")}]}"
}

// The same, with steps that wait for Redo.
pub fn save_with_waiting(level: Tides, steps: Str, waiting: Str) -> Text {
  start = save(level, steps).strip_suffix("}") else panic("a save is an object")
  "{start},\"waiting\":[{waiting.words().list().map(saved_step).join(",")}]}"
}

fn saved_step(step: Str) -> Text {
  if step == "-" { return `"draw"` }
  grip = "\"pile\":{saved_pile(step[0])},\"start\":{step[1..step.size - 1]}"
  "\{\"shift\":\{\"grip\":\{{grip}},\"to\":{saved_pile(step[step.size - 1])}}}"
}

fn saved_pile(letter: u8) -> Text {
  if letter == 'o' { `"coil"` } else { "\{\"rope\":{letter - 'A'}}" }
}
