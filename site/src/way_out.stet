// A search that can't miss a way to make the fleet safe, so `pilot.is_stuck` uses it to find dead
// ends. It takes the first way that it finds, with no thought for later hours, so `pilot.hint` only
// offers that when the pilot has no plan.
import ./game { is_moored }
import ./hazards { Gap, shared_slack, swinging_room }
import ./tableau { Move, Tableau }

// Whether the fleet can be made safe for this drop within so many moves.
pub spec fn exists(start: Tableau, drop: Int, moves_left: u8) -> Bool {
  decreases moves_left

  if is_moored(start, drop) { return true }
  moves_left > 0 and any move: Move {
    start.is_legal(move) and exists(start.after(move), drop, moves_left - 1)
  }
}

// Only the cards that are face up decide whether there's a way out.
pub proof fn stock_is_no_help(a: Tableau, b: Tableau, drop: Int, moves_left: u8) {
  require identical(a.ropes, b.ropes) and identical(a.coil, b.coil)
  claim exists(a, drop, moves_left) == exists(b, drop, moves_left)
  decreases moves_left

  if moves_left > 0 {
    prove every move: Move {
      exists(a.after(move), drop, moves_left - 1) == exists(b.after(move), drop, moves_left - 1)
    } by {
      stock_is_no_help(a.after(move), b.after(move), drop, moves_left - 1)
    }
  }
}

spec fn is_way_out(start: Tableau, drop: Int, moves: [Move]) -> Bool {
  move = moves.first() else return is_moored(start, drop)
  start.is_legal(move) and is_way_out(start.after(move), drop, moves[1..])
}

pub fn find(start: Tableau, drop: Int, moves_left: u8) -> List<Move>? {
  claim (result is not none) == exists(start, drop, moves_left)
  claim if result is some(found) { found.size <= moves_left and is_way_out(start, drop, found) }
  decreases moves_left

  if hazards.find(start.lengths(), drop).is_empty() { return List<Move>() }
  if moves_left == 0 { return none }
  moves = start.moves()
  for at, move in moves {
    invariant every tried in moves[..at] { not exists(start.after(tried), drop, moves_left - 1) }

    proof two_ropes_a_move(start.after(move), drop, moves_left - 1)
    if ropes_to_change(start.lengths_after(move), drop) > 2 * Int(moves_left - 1) { continue }
    if find(start.after(move), drop, moves_left - 1) is some(rest) { return [move] + rest }
  }

  none
}

// At least this many ropes have to change: each short one, and one of each pair that would collide.
// The pairs that are counted have no rope in common.
fn ropes_to_change(lengths: [Int], drop: Int) -> Int {
  in_pair(lengths, drop, 0) + in_pair(lengths, drop, 2) + in_pair(lengths, drop, 4)
}

fn in_pair(lengths: [Int], drop: Int, gap: Gap) -> Int {
  Int(lengths[gap] < drop)
    + Int(lengths[gap + 1] < drop)
    + Int(shared_slack(lengths, drop, gap) > swinging_room)
}

// A move changes two ropes at most, so the search can skip any that leaves too many to change.
proof fn two_ropes_a_move(start: Tableau, drop: Int, moves_left: u8) {
  claim if exists(start, drop, moves_left) {
    ropes_to_change(start.lengths(), drop) <= 2 * moves_left
  }

  decreases moves_left

  if moves_left > 0 {
    prove every move: Move {
      if start.is_legal(move) and exists(start.after(move), drop, moves_left - 1) {
        ropes_to_change(start.lengths(), drop) <= 2 * moves_left
      }
    } by {
      two_ropes_a_move(start.after(move), drop, moves_left - 1)
    }
  }
}
