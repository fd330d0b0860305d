import test_tabs { BrowserTab, css, open_tab }
import ./helpers { dealt_lengths, lengths, open_device, shift, store_save, stored_save }
import ./recorded { save }

with test_tabs

fn lose_in_hour_4(tab: BrowserTab) {
  shift(tab, "shell 4 on the coil", "Curlew")
  for _ in 0..4 { tab.click(css(".draw")) }
  expect tab.is_visible("Trouble in hour 4") and tab.is_visible("Dunlin's rope snapped.")
}

test "a double click on Start over only asks, and the game can still be rescued" {
  tab = open_tab("/")
  lose_in_hour_4(tab)
  tab.double_click("Start over")
  expect tab.texts(css("#outcome h2")) == ["Trouble in hour 4"]
  expect tab.has_text(css("dialog"), "Undo can still rescue this game.")
  tab.click("Keep this game")
  expect tab.count(css("dialog")) == 0 and tab.is_visible("Dunlin's rope snapped.")
  tab.reload()
  tab.click("Take back the draw")
  expect tab.is_visible("Hour 3 of 24") and lengths(tab) == "11 12 11 10 12 11"
}

test "New game warns of a lost game, until the player agrees to start over" {
  tab = open_tab("/")
  lose_in_hour_4(tab)
  tab.click("New game")
  expect tab.has_text(css("dialog"), "Dealing ends the game that you're playing.")
  for button in ["Cancel", "Start over", "Erase and start over"] { tab.click(button) }
  expect tab.is_visible("Hour 0 of 24") and lengths(tab) == dealt_lengths
  tab.click("New game")
  expect not tab.has_text(css("dialog"), "Dealing ends")
}

test "Escape leaves the game and its placard as they were, and other keys wait for the answer" {
  tab = open_tab("/")
  tab.set_reduced_motion(true)
  lose_in_hour_4(tab)
  before = tab.screen()
  tab.double_click("Start over")
  for key in ["u", "escape"] { tab.press(key) }
  expect tab.screen() == before and tab.is_focused("Start over")
}

test "a double click or tap doesn't agree, even if the button that does comes up under it" {
  tab = open_device(568, 420, has_touch: false)
  for button in ["Draw anyway", "Start over"] { tab.click(button) }
  agree = tab.bounding_box("Erase and start over")
  tab.press("escape")
  ask = tab.bounding_box("Start over")
  expect ask.overlaps(agree)
  (x, y) = (max(agree.x - ask.x, 0.0) + 4.0, max(agree.y - ask.y, 0.0) + 4.0)
  tab.point_at("Start over", x, y)
  tab.double_click("Start over")
  tab.click("Keep this game")
  tab.finger_down("Start over", x, y)
  tab.finger_up()
  tab.finger_down("Erase and start over", ask.x + x - agree.x, ask.y + y - agree.y)
  tab.finger_up()
  tab.tap("Keep this game")
  expect tab.is_visible("Trouble in hour 1")
}

test "a tab that has fallen behind doesn't start over a game that it never showed" {
  tab = open_tab("/")
  tab.click("Draw anyway")
  store_save(tab, save(:neap, "o6C - o6D - - -"), is_heard: false)
  tab.click("Start over")
  expect lengths(tab) == "11 12 11 14 12 11" and tab.is_visible("Hour 4 of 24")
}

test "agreeing to start over can't erase a game that another tab has since rescued" {
  is_heard = each(true, false)
  rescued = save(:neap, "o6C -")
  tab = open_tab("/")
  for button in ["Draw anyway", "Start over"] { tab.click(button) }
  store_save(tab, rescued, is_heard: is_heard)
  if not is_heard { tab.click("Erase and start over") }
  expect tab.count(css("dialog")) == 0 and stored_save(tab) == rescued
  expect lengths(tab) == "11 12 11 10 12 11" and tab.is_visible("Hour 1 of 24")
}
