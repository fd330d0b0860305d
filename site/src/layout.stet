// Where things are in the picture of the harbor, in pixels from its top left corner. The ropes and
// the tide are drawn to one scale, so a rope reaches the water on screen just when it does by the
// rules.
import ./cards { Card }
import ./fleet { Berth, fleet_size }
import ./tableau { Grip, Pile, Tableau, piles }

// The picture has room for ropes this long, and its scale shrinks for a longer one.
const usual_depth = 16

// So many of the coil's buried cards are always wide enough to read.
const readable_count = 6

pub data Area { x: F64, y: F64, width: F64, height: F64 }

fn Area.has(self, x: F64, y: F64) -> Bool { @x <= x < @x + @width and @y <= y < @y + @height }

pub data Layout { width: F64, height: F64, depth: Int }

pub fn Layout.new(width: F64, height: F64, lengths: [Int]) -> Layout {
  Layout { width, height, depth: max(usual_depth, lengths.max() else 0) }
}

// A low harbor has no sky. layouts.css keeps an upright window's harbor at 470 or less, or at 490
// or more, to choose a side of this height.
pub fn Layout.is_low(self) -> Bool { @height < 480.0 }

pub fn Layout.is_compact(self) -> Bool { @width < 640.0 or @is_low() }

fn Layout.pick(self, low: F64, compact: F64, roomy: F64) -> F64 {
  if @is_low() { low } else if @is_compact() { compact } else { roomy }
}

pub fn Layout.gauge_width(self) -> F64 { @pick(20.0, 20.0, 40.0) }

pub fn Layout.berth_width(self) -> F64 { (@width - @gauge_width()) / F64(fleet_size) }

pub fn Layout.berth_x(self, berth: Berth) -> F64 {
  @gauge_width() + (F64(berth) + 0.5) * @berth_width()
}

// The quay's deck runs from `deck_y` down to `quay_y`, where the wall and the ropes begin.
pub fn Layout.deck_y(self) -> F64 {
  min(max(@height * 0.25 - 84.0, 40.0), @pick(0.0, 70.0, 160.0))
}

pub fn Layout.quay_y(self) -> F64 { @deck_y() + @pick(74.0, 104.0, 138.0) }

pub fn Layout.fathom(self) -> F64 {
  room_for_boats = @pick(63.0, 76.0, 94.0)
  (@height - @quay_y() - room_for_boats) / F64(@depth)
}

// At this scale, a boat and its nameplate just fit the room that's left below the longest rope.
pub fn Layout.largest_boat(self) -> F64 { @pick(0.5, 0.78, 1.0) }

pub fn Layout.depth_y(self, fathoms: Int) -> F64 { @quay_y() + F64(fathoms) * @fathom() }

pub fn Layout.stock(self) -> Area {
  width = @pick(40.0, 48.0, 66.0)
  Area {
    // In a low harbor, each pile has its name on its left.
    x: if @is_low() { 48.0 } else { @berth_x(0) - width / 2.0 },
    y: @deck_y() + @pick(4.0, 18.0, 22.0),
    width,
    height: @pick(44.0, 60.0, 88.0),
  }
}

// The stretch of a rope between two depths.
pub fn Layout.rope(self, berth: Berth, from: Int, to: Int) -> Area {
  width = min(72.0, @berth_width() - 10.0)
  Area {
    x: @berth_x(berth) - width / 2.0,
    y: @depth_y(from),
    width,
    height: F64(to - from) * @fathom(),
  }
}

pub fn Layout.coil_top(self) -> Area {
  stock = @stock()
  Area { ..stock, x: stock.x + stock.width + @pick(40.0, 14.0, 28.0) }
}

// The coil's buried cards are spread out to the right of its top one.
fn Layout.coil_card(self, cards_above: Int, coil_size: Int) -> Area {
  top = @coil_top()
  if cards_above == 0 { return top }
  left = top.x + top.width + 3.0
  edge = @pick(20.0, 20.0, 24.0)
  if cards_above <= readable_count {
    return Area { ..top, x: left + F64(cards_above - 1) * edge, width: edge }
  }

  rest_left = left + F64(readable_count) * edge
  width = min(edge, (@width - 8.0 - rest_left) / F64(coil_size - 1 - readable_count))
  Area { ..top, x: rest_left + F64(cards_above - 1 - readable_count) * width, width }
}

// The place of the first card in a grip.
pub fn Layout.card(self, tableau: Tableau, grip: Grip) -> Area {
  pile = tableau.cards(grip.pile)
  :rope(berth) = grip.pile else return @coil_card(pile.size - 1 - grip.start, pile.size)
  above = pile[..grip.start].sum(card => card.value())
  @rope(berth, above, above + pile[grip.start].value())
}

// The place of a pile's last card, or of the first that an empty pile will have.
pub fn Layout.end(self, tableau: Tableau, pile: Pile) -> Area {
  size = tableau.cards(pile).size
  if size > 0 { return @card(tableau, Grip { pile, start: size - 1 }) }
  if pile is :rope(berth) { @rope(berth, 0, 2) } else { @coil_top() }
}

// This takes in all of the bollard's drawing, with a little to spare.
pub fn Layout.bollard(self, berth: Berth) -> Area {
  Area { x: @berth_x(berth) - 16.0, y: @quay_y() - 25.0, width: 32.0, height: 25.0 }
}

// The part of the picture in which cards can be put on a pile, except where a bollard stands.
pub fn Layout.zone(self, pile: Pile) -> Area {
  if pile is :rope(berth) {
    x = @berth_x(berth) - @berth_width() / 2.0
    return Area { x, y: @quay_y(), width: @berth_width(), height: @height - @quay_y() }
  }

  x = @stock().x + @stock().width
  Area { x, y: 0.0, width: @width - x, height: @quay_y() }
}

pub fn Layout.pile_at(self, x: F64, y: F64) -> Pile? {
  for berth in 0..fleet_size {
    if @bollard(berth).has(x, y) { return Pile.rope(berth) }
  }

  piles.first_where(pile => @zone(pile).has(x, y))
}

pub data Placed { card: Card, grip: Grip, area: Area }

// Places every card that's face up. They're listed in the pack's order, so that each keeps its
// element when it changes piles, and can glide there. No two overlap, so any order will do.
pub fn Layout.place(self, tableau: Tableau) -> List<Placed> {
  var placed = List<Placed>()
  for pile in piles {
    for start, card in tableau.cards(pile) {
      grip = Grip { pile, start }
      placed.push(Placed { card, grip, area: @card(tableau, grip) })
    }
  }

  placed.sorted_by(it => it.card.id)
}
