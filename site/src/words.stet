// The sentences that the page says about a game.
import ./fleet { boat_name }
import ./game { Game }
import ./hazards { Hazard, shared_slack, swinging_room }

pub fn fathoms(count: Int) -> Text { count.with_noun("fathom", "fathoms") }

pub fn threat(hazard: Hazard) -> Text {
  match hazard {
    :snap(berth) => "{boat_name(berth)} will snap"
    :collision(left) => "{boat_name(left)} and {boat_name(left + 1)} will collide"
  }
}

// Says by how much the ropes are wrong.
pub fn margin(game: Game, hazard: Hazard) -> Text {
  lengths = game.tableau.lengths()
  match hazard {
    :snap(berth) => "{game.next_drop() - lengths[berth]} short"
    :collision(gap) => "{shared_slack(lengths, game.next_drop(), gap) - swinging_room} over"
  }
}

pub fn next_tide(game: Game) -> Text {
  next = game.next_drop()
  change = if next > game.drop() {
    "falls to"
  } else if next < game.drop() {
    "rises to"
  } else {
    "stands slack at"
  }

  "Next draw, the water {change} {fathoms(next)} below the quay."
}
