// The harbor pilot, who gives hints and tries out each deal. The pilot goes by the cards that are
// face up and the tide table. Its search is given the stock sorted, so it can't learn the order.
import ./fleet { fleet_size }
import ./game { Game, Step, replayed }
import ./hazards { shared_slack, swinging_room }
import ./tableau { Move, Tableau }
import ./tides { last_hour }
import ./way_out

// How many of the most promising plans are followed up after each move. The pilot only takes a long
// look when a quick one finds nothing safe.
const quick_look = 16
const long_look = 200

// What a fathom of trouble costs in each of the next three hours, where a move costs 1.
const unsafe_cost = 10_000
const trouble_costs = [unsafe_cost, 4, 2]

type Plan { moves: List<Move>, outcome: Tableau, cost: Int }

// Returns the moves that the pilot would make before the next draw, or none if the pilot sees no
// way to clear the warning. The search isn't exhaustive, so there may still be one.
pub fn plan(game: Game) -> List<Move>? {
  if game.is_over() { return none }
  safe_plan(game.as_seen())
}

// The moves that a player who asks is told of.
pub fn hint(game: Game) -> List<Move>? {
  // Nobody is told to turn back while the hour's moves could still clear the warning.
  claim if result is none and not game.is_over() {
    not way_out.exists(game.tableau.as_seen(), game.tides.drop(game.hour() + 1), game.moves_left)
  }

  if game.is_over() { return none }
  plan(game) else way_out.find(game.tableau.as_seen(), game.next_drop(), game.moves_left)
}

// Whether no legal moves that are left this hour could clear the warning.
pub fn is_stuck(game: Game) -> Bool {
  claim if game.is_over() {
    not result
  } else {
    result == not way_out.exists(game.tableau, game.tides.drop(game.hour() + 1), game.moves_left)
  }

  // A fleet that's safe is never called stuck.
  claim if game.warning().is_empty() { not result }

  proof way_out.stock_is_no_help(
    game.tableau,
    game.tableau.as_seen(),
    game.next_drop(),
    game.moves_left,
  )
  not game.is_over()
    and way_out.find(game.tableau.as_seen(), game.next_drop(), game.moves_left) is none
}

// So a dead end lasts for the whole of its hour, whatever is moved.
pub proof fn stays_stuck(game: Game, move: Move) {
  claim if is_stuck(game) { is_stuck(game.after(:shift(move))) }
}

// Two games that look the same get the same answers, whatever the order of their stocks.
pub proof fn stock_is_unseen(a: Game, b: Game) {
  require a.tides == b.tides and a.moves_left == b.moves_left and a.mishaps == b.mishaps
  require identical(a.tableau.ropes, b.tableau.ropes) and identical(a.tableau.coil, b.tableau.coil)
  claim plan(a) == plan(b)
  claim hint(a) == hint(b)
  claim planned_step(a) == planned_step(b)
  claim is_stuck(a) == is_stuck(b)

  tableau.order_is_hidden(a.tableau, b.tableau)
}

fn safe_plan(game: Game) -> List<Move>? {
  for width in [quick_look, long_look] {
    found = search(game, width)
    if found.cost < unsafe_cost { return found.moves }
  }

  none
}

// How the pilot plays when it tries out a deal. Unlike `hint`, this never falls back on way_out.
pub fn planned_step(game: Game) -> Step? { plan(game).map(moves => first_step(moves)) }

// What a player does first who follows a plan or a hint.
pub fn first_step(moves: [Move]) -> Step {
  if moves.first() is some(move) { Step.shift(move) } else { Step.draw }
}

// Whether a player wins who asks for a hint before each step, and takes it.
pub spec fn hints_win(game: Game) -> Bool {
  decreases game.tableau.stock.size * 256 + game.moves_left

  moves = hint(game) else return game.is_won()
  step = first_step(moves)
  game.is_legal(step) and hints_win(game.after(step))
}

// Returns the steps that win if the pilot takes each one that it plans, or none if that doesn't
// win.
pub fn passage(take game: Game) -> List<Step>? {
  claim if result is some(found) { replayed(old game, found).is_won() }
  claim if result is not none { hints_win(old game) }

  var steps = List<Step>()
  while planned_step(game) is some(step) {
    invariant identical(game, replayed(old game, steps))
    invariant hints_win(game) == hints_win(old game)

    if not game.play(step) { panic("the pilot planned a step that isn't allowed") }
    steps.push(step)
  }

  if game.is_won() { steps } else { none }
}

fn search(game: Game, width: Size) -> Plan {
  var best = Plan { moves: [], outcome: game.tableau, cost: worry(game, game.tableau.lengths()) }
  var plans: List<Plan> = [best]
  for move_count in 1..=Int(game.moves_left) {
    // A longer plan would cost more for its moves alone.
    if best.cost <= move_count { break }
    plans = extended(game, plans, width)
    if plans.first() is some(leader) and leader.cost < best.cost { best = leader }
  }

  best
}

// Tries one more move after each plan, and returns the `width` cheapest results in order.
fn extended(game: Game, plans: [Plan], width: Size) -> List<Plan> {
  var options = List<(Int, Size, Move)>()
  for at, earlier in plans {
    for move in earlier.outcome.moves() {
      after = earlier.outcome.lengths_after(move)
      options.push((worry(game, after) + earlier.moves.size + 1, at, move))
    }
  }

  options.sort_by(option => option.0)
  options[..min(width, options.size)].map(((cost, at, move)) => {
    Plan { moves: plans[at].moves + [move], outcome: plans[at].outcome.after(move), cost }
  })
}

fn worry(game: Game, lengths: [Int]) -> Int {
  var total = 0
  for ahead, cost in trouble_costs {
    hour = min(game.hour() + 1 + ahead, last_hour)
    total += cost * trouble(lengths, game.tides.drop(hour))
  }

  total
}

// The fathoms that ropes are short by, and that neighbors' swings overlap by.
fn trouble(lengths: [Int], drop: Int) -> Int {
  var fathoms = lengths.sum(length => max(drop - length, 0))
  for gap in 0..fleet_size - 1 {
    fathoms += max(shared_slack(lengths, drop, gap) - swinging_room, 0)
  }

  fathoms
}
