// The buttons that lie over the cards. They're a layer of their own so that they can be in the
// order of the piles, for the keyboard and for screen readers.
import icons { Icon }
import ./cards { Card }
import ./carrying
import ./hand
import ./layout { Area, Layout }
import ./session
import ./tableau { Grip, Move, Pile, piles }
import ./words

pub view Handles(layout: Layout) {
  <Stock area={layout.stock()}/>
  for at, pile in piles key at {
    <div role="group" aria-label={pile_label(pile)}>
      for start, card in session.game.tableau.cards(pile) {
        <Handle layout={layout} grip={Grip { pile, start }} card={card}/>
      }
      if hand.held is some(grip) {
        move = Move { grip, to: pile }
        if session.game.tableau.allows(move) { <Destination layout={layout} move={move}/> }
        if pile is :rope(berth) { <Bollard area={layout.bollard(berth)} move={move}/> }
      }
    </div>
  }
}

fn pile_label(pile: Pile) -> Text {
  :rope(berth) = pile else return "The coil"
  "{words.pile_name(pile)}, {words.fathoms(session.game.tableau.length(berth))}"
}

view Spot(area: Area, children: view(), ...button) {
  <button
    type="button"
    class="plain"
    style.left="{area.x}px"
    style.top="{area.y}px"
    style.width="{area.width}px"
    style.height="{area.height}px"
    ...
  >
    children()
  </button>
}

view Stock(area: Area) {
  live cards_left = session.game.tableau.stock.size

  <Spot
    area={area}
    class="stock"
    class.low={area.height < 60.0}
    class.spent={@cards_left == 0}
    aria-label="Draw from the stock of {@cards_left}"
    disabled={session.game.is_over()}
    on.click={session.draw()}
  >
    <Icon name={icons.sailboat}/>
    "{@cards_left}"
  </Spot>
}

view Handle(layout: Layout, grip: Grip, card: Card) {
  live is_loose = session.game.tableau.can_lift(grip)
  live name = if @is_loose {
    words.run_name(session.game.tableau, grip)
  } else {
    "{card.name()}, buried"
  }

  <Spot
    area={layout.card(session.game.tableau, grip)}
    id="card-{card.id}"
    class.loose={@is_loose}
    class.rope-end={grip.pile != :coil and session.game.tableau.gripped(grip).size == 1}
    aria-label="{@name} on {words.pile_name(grip.pile)}"
    aria-pressed={hand.held == grip}
    tabindex={if @is_loose { 0 } else { -1 }}
    disabled={session.game.is_over()}
    on.pointerdown={if @is_loose { carrying.begin(grip, event) }}
    on.touchmove={if carrying.is_pressed { event.prevent_default() }}
    on.click={hand.toggle(grip)}
  ></Spot>
}

// What was clicked is about to go, so the focus follows the card.
fn put_down(move: Move) {
  card = copy session.game.tableau.gripped(move.grip).first() else return
  hand.put_on(move.to)
  Window.focus("card-{card.id}")
}

// A bollard takes the click even if its rope can't take the cards, or else the coil would get it.
// The keyboard and screen readers have the rope's own button.
view Bollard(area: Area, move: Move) {
  <Spot
    area={area}
    class="mooring"
    tabindex="-1"
    aria-hidden="true"
    aria-label="{words.pile_name(move.to)}'s bollard"
    on.mousedown={event.prevent_default()}
    on.click={if session.game.tableau.allows(move) { put_down(move) }}
  ></Spot>
}

// The whole berth takes the click, though only the rope's end is lit.
view Destination(layout: Layout, move: Move) {
  live zone = layout.zone(move.to)
  live end = layout.end(session.game.tableau, move.to)

  <Spot
    area={@zone}
    class="destination"
    class.faint={hand.suggested is some(pile) and pile != move.to}
    aria-label="Put on {words.pile_name(move.to)}"
    on.click={put_down(move)}
  >
    <span
      class="glow"
      style.left="{@end.x - @zone.x}px"
      style.top="{@end.y - @zone.y}px"
      style.width="{@end.width}px"
      style.height="{@end.height}px"
    >
      if move.to is :rope(berth) {
        <b>"makes {session.game.tableau.lengths_after(move)[berth]}"</b>
      }
    </span>
  </Spot>
}
