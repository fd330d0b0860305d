import random
import test_tabs { BrowserTab, css, open_tab, wait }
import ./helpers {
  check_in_view, dealt_lengths, eight_hazards, encloses, lengths, nearly_won, open_device,
  overlapping, shift, store_save, warnings,
}
import ./recorded { save, save_with_waiting }

with test_tabs

test "drawing against a warning loses, and the draw can be taken back" {
  tab = open_tab("/")
  tab.double_click("Draw anyway")
  expect tab.is_visible("Trouble in hour 1") and tab.is_visible("Curlew's rope snapped.")
  expect tab.texts(css(".wrecked")) == ["Curlew 7"]
  for button in ["Draw", "Hint", "shell 4 on the coil", "Draw from the stock of 23"] {
    expect tab.is_disabled(button)
  }

  tab.click("Take back the draw")
  expect tab.count(css("#outcome")) == 0 and warnings(tab) == ["Curlew will snap 1 short"]
}

test "boats that collide are drawn hull to hull, and the deal can be started over" {
  tab = open_tab("/")
  shift(tab, "shell 4 on the coil", "Curlew")
  shift(tab, "shell 5 on Fulmar", "Avocet")
  tab.click("Draw anyway")
  wait(2s)
  expect tab.is_visible("Avocet and Bittern collided. Fulmar's rope snapped.")
  hulls = tab.bounding_boxes(css(".hull"))
  expect hulls[0].overlaps(hulls[1]) and not hulls[2].overlaps(hulls[3])
  for button in ["Start over", "Erase and start over"] { tab.click(button) }
  expect lengths(tab) == dealt_lengths and tab.is_visible("Hour 0 of 24")
}

test "the last draw can lose too, and then no win is logged" {
  tab = open_tab("/")
  store_save(tab, save(:neap, nearly_won(:neap)))
  shift(tab, "anchor 6 on Curlew", "Eider")
  tab.click("Draw anyway")
  expect tab.texts(css("#outcome h2")) == ["Trouble in hour 24"]
  tab.click("New game")
  expect tab.texts(css(".record")) == ["Not won yet", "Not won yet", "Not won yet"]
}

test "a lost game's three buttons fit its placard" {
  set_time_limit(2m)
  tab = open_device(320, 568, has_touch: false)
  tab.click("Draw anyway")
  for (width, height) in [(320, 568), (375, 667), (568, 320), (640, 800), (860, 600)] {
    tab.resize(width, height)
    wait(100ms)
    placard = tab.bounding_box(css("#outcome"))
    inside = tab.bounding_boxes(css("#outcome button")).count(button => encloses(placard, button))
    expect (width, inside) == (width, 3) and not tab.overflows_horizontally(css("#outcome button"))
  }
}

fn scroll_to_foot(tab: BrowserTab) {
  tab.scroll_by(css("#prompt"), 0.0, 2000.0)
  wait(100ms)
}

fn check_placard_shows(tab: BrowserTab, width: Int, height: Int, expected: [Text]) {
  wait(200ms)
  parts = "#outcome h2, #outcome button"
  expect tab.texts(css(parts)) == expected and tab.bounding_boxes(css(parts)).size == expected.size
  check_in_view(tab, width, height, parts)

  // The controls stay put in the side panel, so what's scrolled behind them is out of view too.
  hidden = overlapping(tab, parts, "main > header, #helm")
  expect (width, height, hidden + overlapping(tab, ".nameplate", "#outcome")) == (width, height, [])
}

const first_loss: List<Text> = [
  "Trouble in hour 1", "Go back to hour 0", "Take back the draw", "Start over",
]

const victory: List<Text> = ["The fleet is safe", "Play another"]

test "on a phone that's scrolled down to New game, a loss, a redone loss and a win come into view" {
  set_time_limit(3m)
  (width, height) = each((375, 553), (375, 667), (667, 375))
  tab = open_device(width, height)
  for button in ["Draw anyway", "Redo"] {
    scroll_to_foot(tab)
    tab.tap(button)
    check_placard_shows(tab, width, height, first_loss)
    tab.tap("Take back the draw")
  }

  store_save(tab, save(:neap, nearly_won(:neap)))
  scroll_to_foot(tab)
  tab.tap("Draw")
  check_placard_shows(tab, width, height, victory)
}

test "whatever step ends a game, and however the page was scrolled, its placard comes into view" {
  set_time_limit(5m)
  fourth_loss: List<Text> = [
    "Trouble in hour 4", "Go back to hour 3", "Take back the draw", "Start over",
  ]
  (steps, expected) =
    each(("", first_loss), (eight_hazards[..], fourth_loss), (nearly_won(:neap), victory))
  has_touch = each(true, false)
  tab = open_device(375, 667, has_touch)
  var rng = random.new(steps.size + Int(has_touch))
  sizes = [(320, 480), (390, 844), (768, 800), (568, 320), (667, 264), (860, 560)]
    + List.filled_by(4, _ => (568 + rng.below(600), 320 + rng.below(600)))
  for turn, (width, height) in sizes {
    tab.resize(width, height)
    scroller = if width > height or width >= 860 { "#prompt" } else { "#harbor" }
    for pass, scrolled in [2000.0, F64(rng.below(200))] {
      store_save(tab, save_with_waiting(:neap, steps, "-"))
      for down in [-2000.0, scrolled] { tab.scroll_by(css(scroller), 0.0, down) }
      match (turn + pass) % 5 {
        0 => tab.click(css(".draw"))
        1 => tab.click("Redo")
        2 => tab.click(css(".stock"))
        3 => tab.press("d")
        else => tab.press("r")
      }

      check_placard_shows(tab, width, height, expected)
    }
  }
}
