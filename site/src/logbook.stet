// The deals that have been won, each with the fewest moves that it has taken.
import json { Json }
import ./tides { Tides }
import ./voyage { Deal }

pub data Win is Json { deal: Deal, moves: Int }

pub data Logbook is Json { wins: List<Win> = [] }

// A deal counts once, however often it's won.
pub fn Logbook.record(edit self, win: Win) {
  spec was_logged = (old @wins).any(it => it.deal == win.deal)
  claim if not was_logged { @wins == old @wins + [win] } else { @wins.size == old @wins.size }
  claim @wins.any(it => it.deal == win.deal and it.moves <= win.moves)

  // An earlier win only gives way to a better one of the same deal.
  claim every at, earlier in old @wins {
    @wins[at] == earlier
      or (@wins[at] == win and earlier.deal == win.deal and win.moves < earlier.moves)
  }

  if edit @wins.first_where(it => it.deal == win.deal) is some(earlier) {
    earlier.moves = min(earlier.moves, win.moves)
  } else {
    @wins.push(win)
  }
}

pub fn Logbook.summary(self, level: Tides) -> Text {
  move_counts = @wins.filter(win => win.deal.tides == level).map(win => win.moves)
  fewest = move_counts.min() else return "Not won yet"
  "{move_counts.size} won, best {fewest} moves"
}
