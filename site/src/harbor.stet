// The picture of the harbor, in layers that share one layout.
import page
import ./boats { Boat }
import ./card_face { CardFace }
import ./carrying
import ./fleet { fleet_size }
import ./forecast { Forecast }
import ./handles { Handles }
import ./layout { Layout }
import ./quay { Gauge, Quay, Water }
import ./session

pub view Harbor() {
  var size = (940.0, 800.0)
  live scene = Layout(@size.0, @size.1, session.game.tableau.lengths())

  task measure {
    await page.watch_rect("#harbor", found => {
      if found is some(rect) { @size = (rect.width, rect.height) }
    })
  }

  <section id="harbor" aria-label="The harbor" style.--fathom="{@scene.fathom()}px">
    <svg class="layer" aria-hidden="true">
      <Quay layout={@scene}/>
      <Water layout={@scene} drop={session.game.drop()}/>
      <Gauge layout={@scene}/>
      if not session.game.is_over() { <Forecast game={session.game} layout={@scene}/> }
      <g>
        for berth in 0..fleet_size {
          <Boat game={session.game} layout={@scene} berth={berth}/>
        }
      </g>
    </svg>
    <div class="layer" aria-hidden="true">
      for placed in @scene.place(session.game.tableau) key placed.card.id {
        is_held = session.held is some(grip) and grip.covers(placed.grip)
        <CardFace
          card={placed.card}
          area={placed.area}
          is_on_rope={placed.grip.pile != :coil}
          is_loose={session.game.tableau.can_lift(placed.grip)}
          is_held={is_held}
          dragged_by={if is_held { carrying.offset } else { none }}
        />
      }
    </div>
    <Handles layout={@scene}/>
  </section>
}
