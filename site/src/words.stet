// The sentences that the page says about a game.
import ./fleet { boat_name }
import ./game { Game }
import ./hazards { Hazard, shared_slack, swinging_room }
import ./tableau { Grip, Move, Pile, Tableau }

// New game and a link both warn with this.
pub const dealing_ends_game = "Dealing ends the game that you're playing."

pub fn fathoms(count: Int) -> Text { count.with_noun("fathom", "fathoms") }

// The next draw's hazards "will" happen, and a later hour's only "would".
pub fn threat(hazard: Hazard, verb: Str) -> Text {
  match hazard {
    :snap(berth) => "{boat_name(berth)} {verb} snap"
    :collision(left) => "{boat_name(left)} and {boat_name(left + 1)} {verb} collide"
  }
}

pub fn mishap(hazard: Hazard) -> Text {
  match hazard {
    :snap(berth) => "{boat_name(berth)}'s rope snapped."
    :collision(left) => "{boat_name(left)} and {boat_name(left + 1)} collided."
  }
}

// Says by how much the ropes are wrong for this drop.
pub fn margin(game: Game, hazard: Hazard, drop: Int) -> Text {
  lengths = game.tableau.lengths()
  match hazard {
    :snap(berth) => "{drop - lengths[berth]} short"
    :collision(gap) => "{shared_slack(lengths, drop, gap) - swinging_room} over"
  }
}

pub fn next_tide(game: Game) -> Text {
  next = game.next_drop()
  change = if next > game.drop() {
    "falls to"
  } else if next < game.drop() {
    "rises to"
  } else {
    "stands slack at"
  }

  "Next draw, the water {change} {fathoms(next)} below the quay."
}

pub fn pile_name(pile: Pile) -> Str {
  if pile is :rope(berth) { boat_name(berth) } else { "the coil" }
}

pub fn run_name(tableau: Tableau, grip: Grip) -> Text {
  tableau.gripped(grip).map(card => card.name()).join(" + ")
}

// Says what the player can do now.
pub fn prompt(game: Game, held: Grip?, is_dead_end: Bool) -> Text {
  if game.is_won() { return "It's slack water, and every rope has held." }
  if game.is_lost() { return "Undo turns the tide back, as far as you like." }
  if held is some(grip) and game.tableau.gripped(grip).first() is some(card) {
    wanted = "another {card.suit().name} or another {card.value()}"
    if game.tableau.destinations(grip).is_empty() {
      return "The {card.name()} needs {wanted}, and no other end has one."
    }

    return "The {card.name()} needs {wanted}. Choose a lit end."
  }

  if is_dead_end {
    return "No moves from this hour's start could clear the warning."
  }

  match (game.can_move(), game.warning().is_empty()) {
    (true, true) => "Get ready for the hours ahead, or draw to move the tide."
    (true, false) => "Pick up a bright card, and put it on an end of the same suit or number."
    (false, true) => "That's all for this hour. Draw to move the tide."
    (false, false) => "This hour's moves are used up. Undo, and try another way."
  }
}

// Says why these cards can't be lifted, or returns none if they can.
pub fn lift_refusal(game: Game, grip: Grip) -> Text? {
  if not game.can_move() { return "There are no moves left this hour." }
  if game.tableau.can_lift(grip) { return none }
  if grip.pile == :coil { return "Only the coil's top card is free." }
  "That isn't a run. Each card has to match the next, right to the rope's end."
}

pub fn mismatch(tableau: Tableau, move: Move) -> Text? {
  card = try tableau.gripped(move.grip).first()
  end = try tableau.cards(move.to).last()
  "The {card.name()} doesn't match the {end.name()} on {pile_name(move.to)}."
}

pub fn fresh_start(game: Game) -> Text {
  "You're back at the start of hour {game.hour()}. The game can be won from here."
}

pub fn no_hint(is_dead_end: Bool) -> Text {
  reason = if is_dead_end { "This hour is a dead end." } else { "Undo a few steps." }
  "The pilot sees no way to clear this warning. {reason}"
}

pub fn hint(tableau: Tableau, moves: [Move]) -> Text {
  move = moves.first() else return "The pilot would draw now."
  rest = if moves.size > 1 {
    "make {(moves.size - 1).with_noun("more move", "more moves")}"
  } else {
    "draw"
  }

  "The pilot would move {run_name(tableau, move.grip)} to {pile_name(move.to)}, then {rest}."
}
