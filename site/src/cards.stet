// The pack, and which cards can be spliced together.

pub const highest_value = 6
pub const pack_size = 48

pub type Suit = anchor | shell | star | fish

// A card's value is its length in fathoms.
pub type Value = Int where 1 <= it <= highest_value

// The pack has two of each suit and value, and the id tells those twins apart.
pub type CardId = Int where 0 <= it < pack_size
pub data Card { key id: CardId }

pub fn Card.value(self) -> Value { @id % highest_value + 1 }

pub fn Card.suit(self) -> Suit { Suit.all[@id / highest_value % Suit.all.size] }

pub fn Card.name(self) -> Text { "{@suit().name} {@value()}" }

pub fn Card.matches(self, other: Card) -> Bool {
  @suit() == other.suit() or @value() == other.value()
}

pub fn pack() -> List<Card> {
  claim result.size == pack_size
  claim every card: Card { result.count_of(card) == 1 }

  var cards = List<Card>()
  for id in 0..pack_size { cards.push(Card { id }) }
  cards
}

// In a run, each card matches the one before it.
pub fn is_run(cards: [Card]) -> Bool {
  every at in 1..cards.size { cards[at - 1].matches(cards[at]) }
}
