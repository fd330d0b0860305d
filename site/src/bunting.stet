// Flags along the quay, for a win.
import ./layout { Layout }

const flags_in_a_swag = 8
const swag_width = 200.0
const sag = 30.0

pub view Bunting(layout: Layout) {
  for swag in 0..=(layout.width / swag_width).to_int_clamped(0, 40) {
    <g class="bunting" transform="translate({F64(swag) * swag_width} {layout.deck_y() * 0.25})">
      <path class="cord" d="M0 0Q{swag_width / 2.0} {2.0 * sag} {swag_width} 0"/>
      for flag in 0..flags_in_a_swag {
        along = (F64(flag) + 0.5) / F64(flags_in_a_swag)
        y = 4.0 * sag * along * (1.0 - along)
        <g transform="translate({along * swag_width} {y}) rotate({30.0 - 60.0 * along})">
          <path class="flag color-{flag % 4}" d="M-9 0H9L0 22z"/>
        </g>
      }
    </g>
  }
}
