// A deal, the steps taken in it, and those that wait for Redo. That's all that the page keeps of a
// game. The position is found by playing the steps again, so nothing can reach one that the rules
// don't allow.
import json { Json }
import ./game { Game, Step, is_moored, replayed }
import ./hazards
import ./pilot
import ./tides { Tides }

// There's room for a date, such as 20270108.
const deal_count = 100_000_000

pub type DealNumber = Int where 1 <= it < deal_count, "Use a number from 1 to 99999999."

pub data Deal is Json { tides: Tides, number: DealNumber, seed: Int }

// Shuffles until the fleet starts out safe and the pilot can win. That's over a third of shuffles
// on the hardest tides.
pub fn deal(tides: Tides, number: DealNumber) -> Deal {
  claim result.tides == tides and result.number == number

  // No two numbers get the same seed.
  claim result.seed % deal_count == number

  // The fleet starts out safe, and there's a way to win.
  claim is_moored(Game(tides, result.seed).tableau, tides.drop(0))
  claim any steps: List<Step> { replayed(Game(tides, result.seed), steps).is_won() }

  // So Go back can always go to hour 0.
  claim pilot.hints_win(Game(tides, result.seed))

  var seed: Int = number
  while not is_fair(Game(tides, seed)) { seed += deal_count }
  Deal { tides, number, seed }
}

fn is_fair(game: Game) -> Bool {
  hazards.find(game.tableau.lengths(), game.drop()).is_empty() and pilot.passage(game) is not none
}

// The waiting steps follow on from the others, so the first of them is the next to be redone.
pub data Voyage { deal: Deal, steps: List<Step> = [], waiting: List<Step> = [] }
pub Voyage is Json { omits_defaults = true }

pub fn Voyage.game(self) -> Game {
  claim identical(result, replayed(Game(@deal.tides, @deal.seed), @steps))

  var game = Game(@deal.tides, @deal.seed)
  for step in @steps { _ = game.play(step) }
  game
}

spec fn are_legal(start: Game, steps: [Step]) -> Bool {
  every at, step in steps { replayed(start, steps[..at]).is_legal(step) }
}

// Each step did something, so each is there to be counted and undone, and each that waits can be
// redone in its turn.
spec fn Voyage.is_sound(self) -> Bool {
  are_legal(Game(@deal.tides, @deal.seed), @steps + @waiting)
}

proof fn follow_on(start: Game, first: [Step], rest: [Step]) {
  claim identical(replayed(start, first + rest), replayed(replayed(start, first), rest))
  claim are_legal(start, first + rest)
    == (are_legal(start, first) and are_legal(replayed(start, first), rest))
  decreases rest.size

  if rest.size > 0 {
    follow_on(start, first, rest[..rest.size - 1])
    one_more(start, first + rest)
  }
}

proof fn one_more(start: Game, steps: [Step]) {
  require steps.size > 0

  spec before = steps[..steps.size - 1]
  claim are_legal(start, steps)
    == (are_legal(start, before) and replayed(start, before).is_legal(steps[steps.size - 1]))
}

pub fn read_save(text: Str) -> Voyage? {
  claim if result is some(found) { found.is_sound() }
  claim if json.try_decode<Voyage>(text) is some(saved) and saved.is_sound() { result == saved }

  json.try_decode<Voyage>(text).map(saved => saved.without_refused_steps())
}

fn Voyage.without_refused_steps(self) -> Voyage {
  spec start = Game(@deal.tides, @deal.seed)
  claim result.is_sound() and result.deal == @deal
  claim identical(replayed(start, result.steps), replayed(start, @steps))
  claim if @is_sound() { result.steps == @steps and result.waiting == @waiting }

  var kept = Voyage { deal: @deal, steps: allowed(Game(@deal.tides, @deal.seed), @steps) }
  kept.waiting = allowed(kept.game(), @waiting)
  proof follow_on(start, @steps, @waiting)
  proof follow_on(start, kept.steps, kept.waiting)
  kept
}

fn allowed(start: Game, steps: [Step]) -> List<Step> {
  claim are_legal(start, result) and identical(replayed(start, result), replayed(start, steps))
  claim if are_legal(start, steps) { result == steps }

  var game = copy start
  var kept = List<Step>()
  for at, step in steps {
    invariant are_legal(start, kept)
    invariant identical(game, replayed(start, steps[..at]))
    invariant identical(game, replayed(start, kept))
    invariant if are_legal(start, steps) { kept == steps[..at] }

    if game.play(step) { kept.push(step) }
  }

  kept
}

// Returns false, and changes nothing, if the step isn't allowed.
pub fn Voyage.play(edit self, step: Step) -> Bool {
  claim result == (old self).game().is_legal(step)
  claim if result { (old self).game().leads_to(step, @game()) } else { identical(self, old self) }
  claim if result { @deal == old @deal and @steps == old @steps + [step] }

  claim if (old self).is_sound() { @is_sound() }

  // The next waiting step keeps the rest, and any other drops them all.
  claim if result and (old @waiting).first() == step { @waiting == (old @waiting)[1..] }
  claim if result and (old @waiting).first() != step { @waiting.is_empty() }

  var game = @game()
  if not game.play(step) { return false }
  @steps.push(step)
  if @waiting.first() == step { _ = @waiting.remove(0) } else { @waiting.clear() }
  true
}

pub fn Voyage.undo(edit self) {
  claim @deal == old @deal and @steps == (old @steps)[..max(old @steps.size - 1, 0)]

  // No step is lost, and each can still be redone.
  claim @steps + @waiting == old @steps + old @waiting
  claim if (old self).is_sound() { @is_sound() }

  if @steps.pop() is some(step) { @waiting.insert(0, step) }
}

pub fn Voyage.undo_to(edit self, taken: Size) {
  require taken <= @steps.size
  claim identical(@game(), (old self).up_to(taken).game())
  claim @deal == old @deal and @steps == (old @steps)[..taken]
  claim @steps + @waiting == old @steps + old @waiting
  claim if (old self).is_sound() { @is_sound() }

  @waiting = @steps[taken..] + @waiting
  @steps.truncate(taken)
}

// Returns false, and changes nothing, if no step is waiting.
pub fn Voyage.redo(edit self) -> Bool {
  claim if (old self).is_sound() { @is_sound() and result == not (old @waiting).is_empty() }
  claim if result { @steps == old @steps + [(old @waiting)[0]] } else { identical(self, old self) }
  claim @deal == old @deal and @steps + @waiting == old @steps + old @waiting

  step = copy @waiting.first() else return false
  @play(step)
}

// Nothing calls this. It proves that Undo brings back the very position that a step was taken in.
pub fn undo_takes_back(take voyage: Voyage, step: Step) -> Bool {
  claim result

  before = voyage.game()
  if voyage.play(step) { voyage.undo() }
  voyage.game() == before
}

// Nothing calls this either. It proves that Redo brings back the very position that Undo left, with
// the same steps behind it and the same ones waiting.
pub fn redo_brings_back(take voyage: Voyage) -> Bool {
  claim if (old voyage).is_sound() and not (old voyage).steps.is_empty() { result }

  before = copy voyage
  voyage.undo()
  voyage.redo() and voyage == before and voyage.game() == before.game()
}

// The game as it was after so many of its steps.
pub fn Voyage.up_to(self, taken: Size) -> Voyage { Voyage { deal: @deal, steps: @steps[..taken] } }

// Whether an hour starts once so many of the steps have been taken.
pub fn Voyage.starts_hour(self, taken: Size) -> Bool {
  claim result == (taken == 0 or (taken <= @steps.size and @steps[taken - 1] == :draw))

  taken == 0 or @steps.get(taken - 1) == Step.draw
}

// The game as it was when this hour began. A finished game gives the last hour that was played.
pub fn Voyage.opening(self) -> Voyage {
  spec played = if @game().is_over() { @steps.size - 1 } else { @steps.size }
  claim result.deal == @deal and result.steps == @steps[..result.steps.size]
  claim @starts_hour(result.steps.size) and result.steps.size <= played
  claim every at in result.steps.size..played { @steps[at] != :draw }

  var taken = if @game().is_over() { @steps.size - 1 } else { @steps.size }
  while not @starts_hour(taken) { taken -= 1 }
  @up_to(taken)
}

// That includes a lost game, since Undo can rescue it, and one whose steps all wait for Redo.
pub fn Voyage.is_worth_keeping(self) -> Bool {
  @steps.size + @waiting.size > 0 and not @game().is_won()
}

pub fn Voyage.move_count(self) -> Int { @steps.count(step => step != :draw) }
