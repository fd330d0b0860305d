// A deal and the steps taken in it. That's all that the page keeps of a game. The position is found
// by playing the steps again, so nothing can reach one that the rules don't allow.
import json { Json }
import ./game { Game, Step, is_moored, replayed }
import ./hazards
import ./pilot
import ./tides { Tides }

// There's room for a date, such as 20270108.
const deal_count = 100_000_000

pub type DealNumber = Int where 1 <= it < deal_count, "Use a number from 1 to 99999999."

pub data Deal is Json { tides: Tides, number: DealNumber, seed: Int }

// Shuffles until the fleet starts out safe and the pilot can win. That's over a third of shuffles
// on the hardest tides.
pub fn deal(tides: Tides, number: DealNumber) -> Deal {
  claim result.tides == tides and result.number == number

  // No two numbers get the same seed.
  claim result.seed % deal_count == number

  // The fleet starts out safe, and there's a way to win.
  claim is_moored(Game(tides, result.seed).tableau, tides.drop(0))
  claim any steps: List<Step> { replayed(Game(tides, result.seed), steps).is_won() }

  var seed: Int = number
  while not is_fair(Game(tides, seed)) { seed += deal_count }
  Deal { tides, number, seed }
}

fn is_fair(game: Game) -> Bool {
  hazards.find(game.tableau.lengths(), game.drop()).is_empty() and pilot.passage(game) is not none
}

pub data Voyage is Json { deal: Deal, steps: List<Step> = [] }

pub fn Voyage.game(self) -> Game {
  claim identical(result, replayed(Game(@deal.tides, @deal.seed), @steps))

  var game = Game(@deal.tides, @deal.seed)
  for step in @steps { _ = game.play(step) }
  game
}

// Each step did something, so each is there to be counted and undone.
spec fn Voyage.is_sound(self) -> Bool {
  every at, step in @steps {
    replayed(Game(@deal.tides, @deal.seed), @steps[..at]).is_legal(step)
  }
}

pub fn read_save(text: Str) -> Voyage? {
  claim if result is some(found) { found.is_sound() }
  claim if json.try_decode<Voyage>(text) is some(saved) and saved.is_sound() { result == saved }

  json.try_decode<Voyage>(text).map(saved => saved.without_refused_steps())
}

fn Voyage.without_refused_steps(self) -> Voyage {
  claim result.is_sound() and result.deal == @deal and identical(result.game(), @game())
  claim if @is_sound() { result.steps == @steps }

  spec start = Game(@deal.tides, @deal.seed)
  var game = Game(@deal.tides, @deal.seed)
  var kept = Voyage { deal: @deal }
  for at, step in @steps {
    invariant kept.deal == @deal and kept.is_sound()
    invariant identical(game, replayed(start, @steps[..at]))
    invariant identical(game, replayed(start, kept.steps))
    invariant if @is_sound() { kept.steps == @steps[..at] }

    if game.play(step) { kept.steps.push(step) }
  }

  kept
}

// Returns false, and changes nothing, if the step isn't allowed.
pub fn Voyage.play(edit self, step: Step) -> Bool {
  claim result == (old self).game().is_legal(step)
  claim if result { (old self).game().leads_to(step, @game()) } else { identical(self, old self) }
  claim if result { @deal == old @deal and @steps == old @steps + [step] }

  var game = @game()
  if not game.play(step) { return false }
  @steps.push(step)
  true
}

pub fn Voyage.undo(edit self) {
  claim @deal == old @deal and @steps == (old @steps)[..max(old @steps.size - 1, 0)]

  _ = @steps.pop()
}

// Nothing calls this. It proves that Undo brings back the very position that a step was taken in.
pub fn undo_takes_back(take voyage: Voyage, step: Step) -> Bool {
  claim result

  before = voyage.game()
  if voyage.play(step) { voyage.undo() }
  voyage.game() == before
}

pub fn Voyage.move_count(self) -> Int { @steps.count(step => step != :draw) }
