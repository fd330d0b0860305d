import ./game { is_moored }
import ./tableau { Move, Tableau }

// Whether the fleet can be made safe for this drop within so many moves.
pub spec fn exists(start: Tableau, drop: Int, moves_left: u8) -> Bool {
  decreases moves_left

  if is_moored(start, drop) { return true }
  moves_left > 0 and any move: Move {
    start.is_legal(move) and exists(start.after(move), drop, moves_left - 1)
  }
}
