import crc
import ./recorded { recording, save }
import ./tableau { Grip, Move }

const splice = Step.shift(Move { grip: Grip { pile: :coil, start: 6 }, to: :rope(2) })

test "every deal starts out safe, and is won by the pilot's planned steps" {
  tides = each(Tides.neap, Tides.middling, Tides.spring)
  var voyage = Voyage { deal: deal(tides, each(1, 2, 5, 20270108, 99999999)) }
  expect voyage.game().tableau.lengths().all(length => 0 <= length - tides.high_water() <= 5)
  while pilot.planned_step(voyage.game()) is some(step) { expect voyage.play(step) }
  expect voyage.game().is_won()
}

test "a shuffle that the pilot loses is passed over" {
  expect pilot.passage(Game(:neap, 5)) is none
  expect deal(:neap, 5).seed == 100_000_005
}

test "undo takes back one step at a time, and a refused step isn't one" {
  var voyage = Voyage { deal: deal(:neap, 1) }
  start = voyage.game()
  expect voyage.play(splice)
  spliced = voyage.game()
  expect not voyage.play(splice)
  expect voyage.play(:draw) and voyage.move_count() == 1
  voyage.undo()
  expect voyage.game() == spliced
  for _ in 0..2 {
    voyage.undo()
    expect voyage.game() == start
  }
}

// The model is one line of steps, and how many of them have been taken.
test "any mix of steps, Undo, Redo and saving agrees with a plain model" (choices: List<u8>) {
  var voyage = Voyage { deal: Deal { tides: :neap, number: 1, seed: 1 } }
  var line = List<Step>(), taken = 0
  var positions: List<Game> = [voyage.game()]
  for choice in choices {
    match choice % 4 {
      0 => {
        voyage.undo()
        taken = max(taken - 1, 0)
      }
      1 => {
        expect voyage.redo() == (taken < line.size)
        taken = min(taken + 1, line.size)
      }
      else => {
        // There are few to choose from, so that a step is often the one that's waiting.
        moves = positions[taken].tableau.moves().map(move => Step.shift(move))
        options = [Step.draw, splice] + moves[..min(2, moves.size)]
        step = options[Int(choice) / 4 % options.size]
        var next = copy positions[taken]
        is_allowed = next.play(step)
        expect voyage.play(step) == is_allowed
        if is_allowed and line.get(taken) != step {
          line = line[..taken] + [step]
          positions = positions[..taken + 1] + [next]
        }

        taken += Int(is_allowed)
      }
    }

    expect voyage.steps == line[..taken] and voyage.waiting == line[taken..]
    expect voyage.game() == positions[taken] and read_save(json.encode(voyage)) == voyage
  }
}

test "every step of a win that the first release saved is still allowed, and it still wins" {
  tides = each(Tides.neap, Tides.middling, Tides.spring)
  saved = json.decode<Voyage>(save(tides, recording(tides).steps))
  var replayed = Voyage { deal: saved.deal }
  for step in saved.steps { expect replayed.play(step) }
  expect saved.game().is_won() and saved.move_count() == recording(tides).move_count
}

fn dealt_cards(dealt: Deal) -> Text {
  tableau = Game(dealt.tides, dealt.seed).tableau
  piles = tableau.ropes + [tableau.coil, tableau.stock]
  piles.map(pile => pile.map(card => card.name()).join(", ")).join("; ")
}

test "the first forty numbers on each level give the cards that they always have" {
  tides = each(Tides.neap, Tides.middling, Tides.spring)
  deals = List.filled_by(40, at => deal(tides, at + 1))
  expect deals.map(it => "{it.seed / 100_000_000}").join("") == recording(tides).passed_over
  expect crc.crc32(0, deals.map(dealt_cards).join("\n")) == recording(tides).cards_checksum
}

test "a date and the highest number give the shuffles that they always have" {
  expect Tides.all.map(tides => deal(tides, 20270108).seed) == [20270108, 120270108, 820270108]
  expect Tides.all.map(tides => deal(tides, 99999999).seed) == [99999999, 99999999, 399999999]
}
