// One game: the hours, the moves that each allows, the harbor warning, and how it all ends.
import json { Json }
import random
import ./fleet { Berth, berths, fleet_size }
import ./hazards { Gap, Hazard, swinging_room }
import ./tableau { Move, Tableau }
import ./tides { Hour, Tides, last_hour }

// One boat is dealt no slack, so that there's something to do in the first hour.
const dealt_slack = [0, 3, 4, 4, 5, 5]

pub type Step = shift(Move) | draw
pub Step is Json

pub type Game {
  pub readonly tides: Tides,
  pub readonly tableau: Tableau,
  pub readonly moves_left: u8,

  // What the latest draw did to the fleet. Any mishap ends the game.
  pub readonly mishaps: List<Hazard>,
}
  claim @moves_left <= @tides.moves_an_hour
  // However it's reached, no game is won with a rope short of the water, or two hulls in reach.
  claim if @tableau.stock.is_empty() and @mishaps.is_empty() {
    is_moored(@tableau, @tides.drop(last_hour))
  }
  // Nor is one ever lost with the whole fleet safe.
  claim if not @mishaps.is_empty() {
    not is_moored(@tableau, @tides.drop(last_hour - @tableau.stock.size))
  }

// Every rope reaches the water, and no neighbors have too much slack between them. The 10 is
// README.md's, so that `swinging_room` is checked too.
pub spec fn is_moored(tableau: Tableau, drop: Int) -> Bool {
  (every berth: Berth { tableau.length(berth) >= drop }) and every gap: Gap {
    tableau.length(gap) + tableau.length(gap + 1) <= 2 * drop + 10
  }
}

pub fn Game.new(tides: Tides, seed: Int) -> Game {
  claim result.hour() == 0 and not result.is_over()
  claim result.tides == tides and result.moves_left == tides.moves_an_hour

  var rng = random.new(seed)
  var dealt = Tableau.shuffled(edit rng)
  var slack = copy dealt_slack
  rng.shuffle(edit slack)
  for berth in 0..fleet_size { dealt.lay_rope(berth, tides.high_water() + slack[berth]) }
  Game { tides, tableau: dealt, moves_left: tides.moves_an_hour, mishaps: [] }
}

// Each card that's drawn is an hour of the tide.
pub fn Game.hour(self) -> Hour { last_hour - @tableau.stock.size }

pub fn Game.drop(self) -> Int { @tides.drop(@hour()) }

// The water stays where it is once the game is over.
pub fn Game.next_drop(self) -> Int {
  if @is_over() { @drop() } else { @tides.drop(@hour() + 1) }
}

pub fn Game.is_lost(self) -> Bool { not @mishaps.is_empty() }

pub fn Game.is_won(self) -> Bool {
  claim result == (@hour() == 24 and @mishaps.is_empty())

  @hour() == last_hour and not @is_lost()
}

pub fn Game.is_over(self) -> Bool {
  claim result == (@tableau.stock.is_empty() or not @mishaps.is_empty())

  @is_won() or @is_lost()
}

spec fn Game.slack_at(self, berth: Int, hour: Hour) -> Int {
  @tableau.ropes[berth].sum(card => card.value()) - @tides.drop(hour)
}

spec fn Game.would_hit(self, berth: Int, neighbor: Int, hour: Hour) -> Bool {
  0 <= neighbor < fleet_size
    and max(@slack_at(berth, hour), 0) + max(@slack_at(neighbor, hour), 0) > swinging_room
}

// README.md's rule for one boat. It mustn't call `hazards.find`, which is checked against it.
spec fn Game.is_in_danger(self, berth: Berth, hour: Hour) -> Bool {
  @slack_at(berth, hour) < 0
    or @would_hit(berth, berth - 1, hour)
    or @would_hit(berth, berth + 1, hour)
}

// The harbor warning.
pub fn Game.warning(self) -> List<Hazard> {
  // It names every boat that would snap or collide at the next step, and no other.
  claim if not @is_over() {
    every berth: Berth {
      result.any(hazard => hazard.involves(berth)) == @is_in_danger(berth, @hour() + 1)
    }
  }

  // It gives the right reason too.
  claim if not @is_over() {
    every berth: Berth {
      result.has(:snap(berth)) == (@slack_at(berth, @hour() + 1) < 0)
    }
  }

  claim if not @is_over() {
    every gap: Gap {
      result.has(:collision(gap)) == @would_hit(gap, gap + 1, @hour() + 1)
    }
  }

  // It says nothing twice, and nothing at all once the game is over.
  claim every hazard: Hazard { result.count_of(hazard) <= 1 }
  claim if @is_over() { result.is_empty() }

  if @is_over() { return [] }
  hazards.find(@tableau.lengths(), @next_drop())
}

// What the water of any hour would do to the ropes as they are now, whatever came before it.
pub fn Game.outlook(self, hour: Hour) -> List<Hazard> {
  // It names just the boats that would snap or collide then, each for the right reason, and once.
  claim every berth: Berth {
    result.any(hazard => hazard.involves(berth)) == @is_in_danger(berth, hour)
  }

  claim every berth: Berth { result.has(:snap(berth)) == (@slack_at(berth, hour) < 0) }
  claim every gap: Gap {
    result.has(:collision(gap)) == @would_hit(gap, gap + 1, hour)
  }

  claim every hazard: Hazard { result.count_of(hazard) <= 1 }

  // No hour looks safe that isn't, and the next one never contradicts the harbor warning.
  claim result.is_empty() == is_moored(@tableau, @tides.drop(hour))
  claim if not @is_over() and hour == @hour() + 1 { result == @warning() }

  hazards.find(@tableau.lengths(), @tides.drop(hour))
}

pub fn Game.boats_in_danger(self, hour: Hour) -> Int {
  claim result == berths.count(berth => @is_in_danger(berth, hour))

  found = @outlook(hour)
  berths.count(berth => found.any(hazard => hazard.involves(berth)))
}

pub fn Game.can_move(self) -> Bool { @moves_left > 0 and not @is_over() }

// README.md's rule for which steps may be taken. It mustn't call `can_move`.
pub spec fn Game.is_legal(self, step: Step) -> Bool {
  if @is_over() { return false }
  :shift(move) = step else return true
  @moves_left > 0 and @tableau.is_legal(move)
}

// Returns false, and changes nothing, if the move isn't allowed.
pub fn Game.shift(edit self, move: Move) -> Bool {
  claim result == (old self).is_legal(:shift(move))
  claim if result { @moves_left == old @moves_left - 1 } else { identical(self, old self) }
  claim @hour() == (old self).hour() and @mishaps == old @mishaps and @tides == old @tides
  claim if result { identical(@tableau, (old @tableau).after(move)) }

  if not @can_move() or not @tableau.shift(move) { return false }
  @moves_left -= 1
  true
}

// Draws a card and moves the tide. Returns false, and changes nothing, if the game is over.
pub fn Game.draw(edit self) -> Bool {
  claim result == not (old self).is_over()
  claim if result { @hour() == (old self).hour() + 1 } else { identical(self, old self) }
  claim identical(@tableau.ropes, old @tableau.ropes) and @tides == old @tides
  claim if result { @moves_left == @tides.moves_an_hour }

  // The stock's top card lands on the coil, and the rest keep their order.
  claim if result {
    left = @tableau.stock.size
    @tableau.stock == (old @tableau.stock)[..left]
      and @tableau.coil == old @tableau.coil + [(old @tableau.stock)[left]]
  }

  // No mishap comes without a warning, and no warning is a false alarm.
  claim if result { @mishaps == (old self).warning() }

  // The game never goes on with a boat that hangs in the air, or two that can reach each other.
  claim if result and not @is_lost() {
    every berth: Berth { @tableau.length(berth) >= @drop() }
  }

  claim if result and not @is_lost() {
    every gap: Gap {
      @tableau.length(gap) + @tableau.length(gap + 1) <= 2 * @drop() + swinging_room
    }
  }

  if @is_over() { return false }
  drop = @next_drop()
  @tableau.draw()
  @moves_left = @tides.moves_an_hour
  @mishaps = hazards.find(@tableau.lengths(), drop)
  true
}

// All that a legal step does to a game.
pub spec fn Game.leads_to(self, step: Step, next: Game) -> Bool {
  next.tides == @tides and match step {
    :shift(move) => identical(next.tableau, @tableau.after(move))
      and next.moves_left == @moves_left - 1
      and next.mishaps.is_empty()
    :draw => identical(next.tableau.ropes, @tableau.ropes)
      and next.tableau.stock == @tableau.stock[..@tableau.stock.size - 1]
      and next.tableau.coil == @tableau.coil + [@tableau.stock[@tableau.stock.size - 1]]
      and next.moves_left == @tides.moves_an_hour
      and next.mishaps == @warning()
  }
}

// Returns false, and changes nothing, if the step isn't allowed.
pub fn Game.play(edit self, step: Step) -> Bool {
  claim result == (old self).is_legal(step)
  claim if result { (old self).leads_to(step, self) } else { identical(self, old self) }
  claim never panics

  match step {
    :shift(move) => @shift(move)
    :draw => @draw()
  }
}

pub fn Game.as_seen(self) -> Game { Game { ..self, tableau: @tableau.as_seen() } }

pub fn Game.after(self, step: Step) -> Game {
  var changed = copy self
  _ = changed.play(step)
  changed
}

pub spec fn replayed(start: Game, steps: [Step]) -> Game {
  last = steps.last() else return start
  replayed(start, steps[..steps.size - 1]).after(last)
}
