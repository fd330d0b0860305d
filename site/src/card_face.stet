// How a card looks. On a rope it's as long as its value, with a pip for each fathom.
import icons { Icon }
import extra/sortable/dragging { Point }
import ./cards { Card, Suit }
import ./layout { Area }

table suit_icon(suit: Suit) -> icons.Drawing {
  :anchor => icons.anchor
  :shell  => icons.shell
  :star   => icons.star
  :fish   => icons.fish_symbol
}

// Each suit's color, as a gradient for its pips to be drawn in. card_face.css says why.
pub view Inks() {
  <svg width="0" height="0">
    for suit in Suit.all {
      <linearGradient id="ink-{suit.name}" class="suit-{suit.name}" gradientUnits="userSpaceOnUse">
        <stop/>
      </linearGradient>
    }
  </svg>
}

pub view CardFace(
  card: Card,
  area: Area,
  is_on_rope: Bool,
  is_loose: Bool,
  is_held: Bool,
  dragged_by: Point?,
) {
  <div
    class="face suit-{card.suit().name}"
    class.on-rope={is_on_rope}
    class.on-coil={not is_on_rope}
    class.loose={is_loose}
    class.held={is_held}
    class.dragged={dragged_by is not none}
    class.sliver={area.width < 14.0}
    data-card={card.name()}
    style.left="{area.x + (dragged_by?.x else 0.0)}px"
    style.top="{area.y + (dragged_by?.y else 0.0)}px"
    style.width="{area.width}px"
    style.--height="{area.height}px"
  >
    <svg class="paper"><rect width="100%" height="100%"/></svg>
    <b>"{card.value()}"</b>
    <span class="strand"></span>
    <span class="pips">
      for _ in 0..if is_on_rope { card.value() } else { 1 } {
        <Icon class="pip" name={suit_icon(card.suit())}/>
      }
    </span>
  </div>
}
