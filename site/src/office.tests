import random
import test_tabs { BrowserTab, css, wait }
import ./helpers { check_in_view, eight_hazards, nearly_won, open_device, overlapping, store_save }
import ./recorded { save, save_with_waiting }

with test_tabs

test "in a low window, a deal brings the controls back" {
  tab = open_device(1100, 560, has_touch: false, is_animated: true)
  before = tab.bounding_box(css("#moves-left"))
  for button in ["New game", "Deal"] { tab.click(button) }
  wait(1s)
  expect tab.bounding_box(css("#moves-left")) == before
}

fn scroll_to_foot(tab: BrowserTab) {
  tab.scroll_by(css("#prompt"), 0.0, 2000.0)
  wait(100ms)
}

fn check_placard_shows(tab: BrowserTab, width: Int, height: Int, expected: [Text]) {
  wait(200ms)
  parts = "#outcome h2, #outcome button"
  expect tab.texts(css(parts)) == expected and tab.bounding_boxes(css(parts)).size == expected.size
  check_in_view(tab, width, height, parts)

  // The controls stay put in the side panel, so what's scrolled behind them is out of view too.
  hidden = overlapping(tab, parts, "main > header, #helm")
  expect (width, height, hidden + overlapping(tab, ".nameplate", "#outcome")) == (width, height, [])
}

const first_loss: List<Text> = [
  "Trouble in hour 1", "Go back to hour 0", "Take back the draw", "Start over",
]

const victory: List<Text> = ["The fleet is safe", "Play another"]

test "on a phone that's scrolled down to New game, a loss, a redone loss and a win come into view" {
  set_time_limit(3m)
  (width, height) = each((375, 553), (375, 667), (667, 375))
  tab = open_device(width, height)
  for button in ["Draw anyway", "Redo"] {
    scroll_to_foot(tab)
    tab.tap(button)
    check_placard_shows(tab, width, height, first_loss)
    tab.tap("Take back the draw")
  }

  store_save(tab, save(:neap, nearly_won(:neap)))
  scroll_to_foot(tab)
  tab.tap("Draw")
  check_placard_shows(tab, width, height, victory)
}

test "whatever step ends a game, and however the page was scrolled, its placard comes into view" {
  set_time_limit(5m)
  fourth_loss: List<Text> = [
    "Trouble in hour 4", "Go back to hour 3", "Take back the draw", "Start over",
  ]
  (steps, expected) =
    each(("", first_loss), (eight_hazards[..], fourth_loss), (nearly_won(:neap), victory))
  has_touch = each(true, false)
  tab = open_device(375, 667, has_touch)
  var rng = random.new(steps.size + Int(has_touch))
  sizes = [(320, 480), (390, 844), (768, 800), (568, 320), (667, 264), (860, 560)]
    + List.filled_by(4, _ => (568 + rng.below(600), 320 + rng.below(600)))
  for turn, (width, height) in sizes {
    tab.resize(width, height)
    scroller = if width > height or width >= 860 { "#prompt" } else { "#harbor" }
    for pass, scrolled in [2000.0, F64(rng.below(200))] {
      store_save(tab, save_with_waiting(:neap, steps, "-"))
      for down in [-2000.0, scrolled] { tab.scroll_by(css(scroller), 0.0, down) }
      match (turn + pass) % 5 {
        0 => tab.click(css(".draw"))
        1 => tab.click("Redo")
        2 => tab.click(css(".stock"))
        3 => tab.press("d")
        else => tab.press("r")
      }

      check_placard_shows(tab, width, height, expected)
    }
  }
}
