// A deal's link, which holds its tides and its number and nothing else.
import ./tides { Tides }
import ./voyage { Deal, DealNumber, Voyage }

// What the page's address asks for.
pub type Link = plain | broken | to(tides: Tides, number: DealNumber)

// How a deal's link ends.
pub fn query(deal: Deal) -> Text { "?tides={deal.tides.name}&deal={deal.number}" }

// Takes the values of the address's two parameters.
pub fn read(tides: Text?, deal: Text?) -> Link {
  claim (result == :plain) == (tides is none and deal is none)
  claim if result is :to(level, number) {
    tides == level.name and deal is some(digits) and digits.bytes.parse_digits(10) == number
  }

  if tides is none and deal is none { return :plain }
  (some(name), some(digits)) = (tides, deal) else return :broken
  level = Tides.from_name(name) else return :broken
  whole = digits.bytes.parse_digits(10) else return :broken
  :to(level, DealNumber.of(whole) else return :broken)
}

pub proof fn reads_back(deal: Deal) {
  claim read(deal.tides.name, "{deal.number}") == :to(deal.tides, deal.number)
}

// What opening a link does to the game that the browser has.
pub type Effect = carry_on | deal_at_once | ask_first

pub fn effect(current: Voyage, deal: Deal) -> Effect {
  spec is_unplayed = current.steps.is_empty() and current.waiting.is_empty()
  claim (result == :carry_on) == (current.deal == deal and not current.game().is_won())

  // No play is erased without a question, and there's no question if nothing would be lost.
  claim if result == :deal_at_once { is_unplayed or current.game().is_won() }
  claim if result == :ask_first { not is_unplayed and not current.game().is_won() }

  if current.deal == deal and not current.game().is_won() { return :carry_on }
  if current.is_worth_keeping() { :ask_first } else { :deal_at_once }
}
