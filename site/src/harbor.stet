// The picture of the harbor, in layers that share one layout.
import page
import ./boats { Boat }
import ./bunting { Bunting }
import ./card_face { CardFace, Inks }
import ./carrying
import ./fleet { fleet_size }
import ./forecast { Forecast }
import ./game { Game }
import ./hand
import ./handles { Handles }
import ./layout { Layout }
import ./quay { Gauge, PileNames, Quay, Water }
import ./session
import ./sky { Sky, light_at }
import ./spyglass
import ./town { Nightfall, Town }

pub view Harbor() {
  var size = (940.0, 800.0)
  live scene = Layout(@size.0, @size.1, session.game.tableau.lengths())

  task measure {
    await page.watch_rect("#harbor", found => {
      if found is some(rect) { @size = (rect.width, rect.height) }
    })
  }

  <section id="harbor" aria-label="The harbor" style.--fathom="{@scene.fathom()}px">
    <Scenery game={session.game} layout={@scene}/>
    <Faces layout={@scene}/>
    <Handles layout={@scene}/>
  </section>
}

view Scenery(game: Game, layout: Layout) {
  <svg class="layer {light_at(game.hour()).name}" aria-hidden="true">
    if not layout.is_low() {
      <Sky layout={layout} hour={game.hour()}/>
      <Town layout={layout}/>
    }
    <Quay layout={layout}/>
    <Water layout={layout} drop={game.drop()}/>
    <Nightfall layout={layout}/>
    <PileNames layout={layout}/>
    <Gauge layout={layout}/>
    if game.is_won() { <Bunting layout={layout}/> }
    if not game.is_over() {
      <Forecast game={game} layout={layout} ahead={spyglass.ahead}/>
    }
    <g>
      for berth in 0..fleet_size { <Boat game={game} layout={layout} berth={berth}/> }
    </g>
  </svg>
}

view Faces(layout: Layout) {
  <div class="layer" aria-hidden="true">
    <Inks/>
    for placed in layout.place(session.game.tableau) key placed.card.id {
      is_held = hand.held is some(grip) and grip.covers(placed.grip)
      <CardFace
        card={placed.card}
        area={placed.area}
        is_on_rope={placed.grip.pile != :coil}
        is_loose={session.game.tableau.can_lift(placed.grip)}
        is_held={is_held}
        dragged_by={if is_held { carrying.offset } else { none }}
      />
    }
  </div>
}
