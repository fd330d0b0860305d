// The deals that have been won, each with the fewest moves that it has taken.
import json { Json }
import ./tides { Tides }
import ./voyage { Deal }

pub data Win is Json { deal: Deal, moves: Int }

pub data Logbook is Json { wins: List<Win> = [] }

// A deal counts once, however often it's won.
pub fn Logbook.record(edit self, win: Win) {
  if edit @wins.first_where(it => it.deal == win.deal) is some(earlier) {
    earlier.moves = min(earlier.moves, win.moves)
  } else {
    @wins.push(win)
  }
}

pub fn Logbook.summary(self, level: Tides) -> Text {
  move_counts = @wins.filter(win => win.deal.tides == level).map(win => win.moves)
  fewest = move_counts.min() else return "Not won yet"
  "{move_counts.size} won, best {fewest} moves"
}
