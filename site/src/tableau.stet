// Where every card is, and the moves that take cards from one pile to another.
import json { Json }
import random
import ./cards { Card, is_run }
import ./fleet { Berth, fleet_size }

pub const stock_size = 24

// The piles that are face up. The coil is the spare rope on the quay, where drawn cards land.
pub type Pile = rope(Berth) | coil
pub Pile is Json

pub const piles: List<Pile> = List.filled_by(fleet_size, berth => Pile.rope(berth)) + [Pile.coil]

// The cards of a pile from the position `start` to its end.
pub data Grip is Json { pile: Pile, start: Size }
pub data Move is Json { grip: Grip, to: Pile }

pub fn Grip.covers(self, other: Grip) -> Bool { @pile == other.pile and @start <= other.start }

// No length is stored, so a rope's length can't disagree with its cards.
pub type Tableau {
  pub readonly ropes: List<List<Card>>,
  pub readonly coil: List<Card>,
  pub readonly stock: List<Card>,
}
  claim @ropes.size == fleet_size and @stock.size <= stock_size
  // No pile can outgrow the pack, so proofs know that a move always has room.
  claim @ropes.sum(rope => rope.size) + @coil.size + @stock.size == cards.pack_size
  // Every card is in exactly one place.
  claim every card: Card {
    @ropes.sum(rope => rope.count_of(card)) + @coil.count_of(card) + @stock.count_of(card) == 1
  }

// Shuffles the pack and cuts it into the stock and the coil. The ropes are left bare.
pub fn Tableau.shuffled(edit rng: random.Rng) -> Tableau {
  claim result.stock.size == stock_size

  var pack = cards.pack()
  rng.shuffle(edit pack)
  Tableau {
    ropes: List.filled(fleet_size, List<Card>()),
    coil: pack[stock_size..],
    stock: pack[..stock_size],
  }
}

// Deals a rope from the coil, taking each card that won't make it longer than `length`.
pub fn Tableau.lay_rope(edit self, berth: Berth, length: Int) {
  claim @stock == old @stock

  while @coil.find_where(card => @length(berth) + card.value() <= length) is some(at) {
    card = @coil.remove(at)
    @ropes[berth].push(card)
  }
}

pub fn Tableau.cards(self, pile: Pile) -> [Card] {
  claim if pile is :rope(berth) { result == @ropes[berth] } else { result == @coil }

  match pile {
    :rope(berth) => @ropes[berth]
    :coil => @coil
  }
}

// This is empty if the grip is past the end of its pile.
pub fn Tableau.gripped(self, grip: Grip) -> [Card] {
  pile = @cards(grip.pile)
  pile[min(grip.start, pile.size)..]
}

pub fn Tableau.length(self, berth: Berth) -> Int {
  claim result == @ropes[berth].sum(card => card.value())

  @ropes[berth].sum(card => card.value())
}

pub fn Tableau.lengths(self) -> List<Int> {
  claim result.size == fleet_size
  claim every berth: Berth { result[berth] == @ropes[berth].sum(card => card.value()) }

  List.filled_by(fleet_size, berth => @length(berth))
}

// These three are README.md's rule for a move. They mustn't call `matches`, `is_run`, `can_lift` or
// `allows`, which are checked against them.
spec fn are_alike(a: Card, b: Card) -> Bool { a.suit() == b.suit() or a.value() == b.value() }

spec fn Tableau.is_free(self, grip: Grip) -> Bool {
  :rope(berth) = grip.pile else return grip.start + 1 == @coil.size
  rope = @ropes[berth]
  grip.start < rope.size
    and every at in grip.start + 1..rope.size { are_alike(rope[at - 1], rope[at]) }
}

pub spec fn Tableau.is_legal(self, move: Move) -> Bool {
  target = @cards(move.to)
  @is_free(move.grip)
    and move.to != move.grip.pile
    and (target.is_empty()
      or are_alike(target[target.size - 1], @cards(move.grip.pile)[move.grip.start]))
}

// A rope gives up any run at its end, but the coil only gives up its top card.
pub fn Tableau.can_lift(self, grip: Grip) -> Bool {
  claim result == @is_free(grip)

  pile = @cards(grip.pile)
  if grip.start >= pile.size { return false }
  if grip.pile == :coil { grip.start == pile.size - 1 } else { is_run(pile[grip.start..]) }
}

// A run goes onto an end that matches its first card, or onto an empty pile.
pub fn Tableau.allows(self, move: Move) -> Bool {
  claim result == @is_legal(move)
  claim never panics

  if move.to == move.grip.pile or not @can_lift(move.grip) { return false }
  end = @cards(move.to).last() else return true
  end.matches(@cards(move.grip.pile)[move.grip.start])
}

// Lists the grips that can be lifted from a pile, from its last card upward.
pub fn Tableau.grips(self, pile: Pile) -> List<Grip> {
  claim every grip: Grip { result.has(grip) == (grip.pile == pile and @is_free(grip)) }

  var grips = List<Grip>()
  for start in reverse 0..@cards(pile).size {
    invariant every grip: Grip {
      grips.has(grip) == (grip.pile == pile and start <= grip.start and @is_free(grip))
    }

    if not @can_lift(Grip { pile, start }) { break }
    grips.push(Grip { pile, start })
  }

  grips
}

pub fn Tableau.destinations(self, grip: Grip) -> List<Pile> {
  claim every to: Pile { result.has(to) == @is_legal(Move { grip, to }) }

  piles.filter(to => @allows(Move { grip, to }))
}

pub fn Tableau.moves(self) -> List<Move> {
  claim every move: Move { result.has(move) == @is_legal(move) }

  grips = piles.flat_map(pile => @grips(pile))
  var moves = List<Move>()
  for at, grip in grips {
    invariant every move: Move {
      moves.has(move) == (grips[..at].has(move.grip) and @is_legal(move))
    }

    moves.append(@destinations(grip).map(to => Move { grip, to }))
  }

  moves
}

// The ropes' lengths as they would be after a move that's allowed.
pub fn Tableau.lengths_after(self, move: Move) -> List<Int> {
  claim if @is_legal(move) {
    every berth: Berth {
      result[berth] == @after(move).ropes[berth].sum(card => card.value())
    }
  }

  moved = @gripped(move.grip).sum(card => card.value())
  var lengths = @lengths()
  if move.grip.pile is :rope(berth) { lengths[berth] -= moved }
  if move.to is :rope(berth) { lengths[berth] += moved }
  lengths
}

// Returns false, and changes nothing, if the move isn't allowed.
pub fn Tableau.shift(edit self, move: Move) -> Bool {
  spec source = (old self).cards(move.grip.pile)
  claim result == (old self).is_legal(move)
  claim result or identical(self, old self)
  claim @stock == old @stock
  claim if result {
    @cards(move.grip.pile) == source[..move.grip.start]
      and @cards(move.to) == (old self).cards(move.to) + source[move.grip.start..]
  }

  claim every pile: Pile {
    pile == move.grip.pile or pile == move.to or @cards(pile) == (old self).cards(pile)
  }

  // Just the run's fathoms go from one pile to the other.
  claim if result {
    moved = source[move.grip.start..].sum(card => card.value())
    @cards(move.grip.pile).sum(card => card.value()) == source.sum(card => card.value()) - moved
      and @cards(move.to).sum(card => card.value())
        == (old self).cards(move.to).sum(card => card.value()) + moved
  }

  // A card never lands on one that it doesn't match.
  claim if result {
    every at in max((old self).cards(move.to).size, 1)..@cards(move.to).size {
      @cards(move.to)[at - 1].suit() == @cards(move.to)[at].suit()
        or @cards(move.to)[at - 1].value() == @cards(move.to)[at].value()
    }
  }

  if not @allows(move) { return false }
  run: List<Card> = @gripped(move.grip)
  match move.grip.pile {
    :rope(berth) => @ropes[berth].truncate(move.grip.start)
    :coil => @coil.truncate(move.grip.start)
  }

  match move.to {
    :rope(berth) => @ropes[berth].extend(run)
    :coil => @coil.extend(run)
  }

  true
}

pub fn Tableau.after(self, move: Move) -> Tableau {
  var changed = copy self
  _ = changed.shift(move)
  changed
}

// Turns the top card of the stock, which is its last, onto the coil.
pub fn Tableau.draw(edit self) {
  require not @stock.is_empty()
  claim identical(@ropes, old @ropes)
  claim @stock.size == old @stock.size - 1 and @stock == (old @stock)[..@stock.size]
  claim @coil == old @coil + [(old @stock)[@stock.size]]

  card = @stock.remove(@stock.size - 1)
  @coil.push(card)
}

// All that a player can tell: the face-up piles, and which cards are still to come, but not when.
pub fn Tableau.as_seen(self) -> Tableau {
  claim identical(result.ropes, @ropes) and identical(result.coil, @coil)
  claim is_permutation(result.stock, @stock)

  Tableau { ..self, stock: @stock.sorted_by(card => card.id) }
}

pub proof fn order_is_hidden(a: Tableau, b: Tableau) {
  require identical(a.ropes, b.ropes) and identical(a.coil, b.coil)
  claim identical(a.as_seen(), b.as_seen())
}
