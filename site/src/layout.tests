import ./game { Game }

// Cards touch, so this allows for rounding.
fn overlap(a: Area, b: Area) -> Bool {
  min(a.x + a.width, b.x + b.width) - max(a.x, b.x) > 0.01
    and min(a.y + a.height, b.y + b.height) - max(a.y, b.y) > 0.01
}

test "each face-up card has a place of its own in the picture" (seed: u16, choices: [u8; 24]) {
  var tableau = Game(:spring, seed).tableau
  for choice in choices {
    tableau.draw()
    moves = tableau.moves()
    if not moves.is_empty() { expect tableau.shift(moves[Int(choice) % moves.size]) }
  }

  for (width, height) in [(320.0, 460.0), (320.0, 490.0), (368.0, 320.0), (1340.0, 1000.0)] {
    placed = Layout(width, height, tableau.lengths()).place(tableau)
    expect placed.map(it => it.card) == cards.pack()
    for at, Placed { area, .. } in placed {
      expect 0.0 <= area.x < area.x + area.width <= width
      expect 0.0 <= area.y < area.y + area.height <= height
      expect not placed[..at].any(other => overlap(area, other.area))
    }
  }
}
