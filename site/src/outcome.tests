import test_tabs { css, open_tab, wait }
import ./helpers {
  dealt_lengths, encloses, lengths, nearly_won, open_device, shift, store_save, warnings,
}
import ./recorded { save }

with test_tabs

test "drawing against a warning loses, and the draw can be taken back" {
  tab = open_tab("/")
  tab.double_click("Draw anyway")
  expect tab.is_visible("Trouble in hour 1") and tab.is_visible("Curlew's rope snapped.")
  expect tab.texts(css(".wrecked")) == ["Curlew 7"]
  for button in ["Draw", "Hint", "shell 4 on the coil", "Draw from the stock of 23"] {
    expect tab.is_disabled(button)
  }

  tab.click("Take back the draw")
  expect tab.count(css("#outcome")) == 0 and warnings(tab) == ["Curlew will snap 1 short"]
}

test "boats that collide are drawn hull to hull, and the deal can be started over" {
  tab = open_tab("/")
  shift(tab, "shell 4 on the coil", "Curlew")
  shift(tab, "shell 5 on Fulmar", "Avocet")
  tab.click("Draw anyway")
  wait(2s)
  expect tab.is_visible("Avocet and Bittern collided. Fulmar's rope snapped.")
  hulls = tab.bounding_boxes(css(".hull"))
  expect hulls[0].overlaps(hulls[1]) and not hulls[2].overlaps(hulls[3])
  for button in ["Start over", "Erase and start over"] { tab.click(button) }
  expect lengths(tab) == dealt_lengths and tab.is_visible("Hour 0 of 24")
}

test "the last draw can lose too, and then no win is logged" {
  tab = open_tab("/")
  store_save(tab, save(:neap, nearly_won(:neap)))
  shift(tab, "anchor 6 on Curlew", "Eider")
  tab.click("Draw anyway")
  expect tab.texts(css("#outcome h2")) == ["Trouble in hour 24"]
  tab.click("New game")
  expect tab.texts(css(".record")) == ["Not won yet", "Not won yet", "Not won yet"]
}

test "a lost game's three buttons fit its placard" {
  set_time_limit(2m)
  tab = open_device(320, 568, has_touch: false)
  tab.click("Draw anyway")
  for (width, height) in [(320, 568), (375, 667), (568, 320), (640, 800), (860, 600)] {
    tab.resize(width, height)
    wait(100ms)
    placard = tab.bounding_box(css("#outcome"))
    inside = tab.bounding_boxes(css("#outcome button")).count(button => encloses(placard, button))
    expect (width, inside) == (width, 3) and not tab.overflows_horizontally(css("#outcome button"))
  }
}
