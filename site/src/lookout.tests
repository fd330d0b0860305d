import test_tabs { BrowserTab, css, open_tab }
import ./helpers {
  before_last_draw, follow_hints, lengths, neap_dead_end, prompt_shown, shift, spring_dead_end,
  store_save, stored_save, wait_for_lookout,
}
import ./recorded { save, save_with_waiting }

with test_tabs

fn dead_end(tab: BrowserTab) -> Text { tab.texts(css("#dead-end h2")).join("") }

fn offered(tab: BrowserTab) -> Text {
  wait_for_lookout()
  tab.texts(css(".go-back")).join("")
}

const pilot_agrees = "The pilot sees no way to clear this warning. This hour is a dead end."

test "a dead end is called unasked, for the whole of its hour and no other, and Hint agrees" {
  set_time_limit(2m)
  tab = open_tab("/")
  for key in "1 3 d 2 1 d d".words() {
    wait_for_lookout()
    expect dead_end(tab) == ""
    tab.press(key)
  }

  wait_for_lookout()
  expect dead_end(tab) == "Hour 3 is a dead end" and lengths(tab) == "10 10 10 10 12 11"
  expect prompt_shown(tab) == "No moves from this hour's start could clear the warning."
  tab.click("Hint")
  expect prompt_shown(tab) == pilot_agrees
  shift(tab, "fish 5 on the coil", "Bittern")
  expect dead_end(tab) == "Hour 3 is a dead end" and lengths(tab) == "10 15 10 10 12 11"
  tab.reload()
  wait_for_lookout()
  expect dead_end(tab) == "Hour 3 is a dead end"
  tab.click("Draw anyway")
  expect dead_end(tab) == ""
  for _ in 0..2 {
    tab.click("Undo")
    expect dead_end(tab) == "Hour 3 is a dead end"
  }

  tab.click("Undo")
  expect dead_end(tab) == "" and tab.is_visible("Hour 2 of 24")
}

test "wasting the moves of an hour that had a way out doesn't make it a dead end" {
  tab = open_tab("/")
  shift(tab, "shell 6 + shell 5 on Fulmar", "Curlew")
  for _ in 0..2 {
    for key in "3 6 6 3".words() { tab.press(key) }
  }

  wait_for_lookout()
  expect tab.is_visible("0 moves left this hour") and lengths(tab) == "11 12 13 10 12 5"
  tab.click("Hint")
  expect prompt_shown(tab) == "The pilot sees no way to clear this warning. Undo a few steps."
  expect dead_end(tab) == "" and offered(tab) == ""
  tab.click("Draw anyway")
  expect offered(tab) == "Go back to hour 0" and tab.count(css("#outcome .go-back")) == 1
}

test "the draw doesn't wait for the search, and a hint that comes before its answer agrees after" {
  tab = open_tab("/")
  store_save(tab, save(:spring, before_last_draw(spring_dead_end)))
  tab.click("Draw")
  expect tab.is_visible("Hour 2 of 24") and dead_end(tab) == ""
  tab.click("Hint")
  wait_for_lookout()
  expect dead_end(tab) == "Hour 2 is a dead end" and prompt_shown(tab) == pilot_agrees
}

test "an answer isn't shown in a position that the game has gone to since" {
  tab = open_tab("/")
  store_save(tab, save(:spring, spring_dead_end))
  tab.click("Undo")
  wait_for_lookout()
  expect dead_end(tab) == ""
  tab.click("Redo")
  wait_for_lookout()
  expect dead_end(tab) == "Hour 2 is a dead end"

  // This is hour 2 of the same deal, reached another way.
  store_save(tab, save(:spring, "E1C o6E o5B - o5F o4A o3D -"))
  expect dead_end(tab) == "" and tab.is_visible("Hour 2 of 24")
}

test "Go back is offered through a dead end and its loss, and the hints win from where it lands" {
  set_time_limit(3m)
  tab = open_tab("/")
  store_save(tab, save(:neap, neap_dead_end))
  expect offered(tab) == "Go back to hour 2"
  shift(tab, "fish 5 on the coil", "Bittern")
  expect tab.is_enabled("Go back to hour 2")
  for button in ["Draw anyway", "Go back to hour 2"] { tab.click(button) }
  expect tab.is_visible("Hour 2 of 24") and tab.is_visible("4 moves left this hour")
  expect lengths(tab) == "10 10 10 10 12 11" and offered(tab) == ""
  expect prompt_shown(tab) == "You're back at the start of hour 2. The game can be won from here."
  follow_hints(tab, 24)
  expect tab.is_visible("The fleet is safe") and offered(tab) == ""
}

test "Go back from a loss in the second tide undoes just its draw, which Redo brings back" {
  set_time_limit(3m)
  tab = open_tab("/")
  follow_hints(tab, 14)
  expect lengths(tab) == "14 10 13 14 12 11"
  tab.click("Draw anyway")
  expect tab.is_visible("Trouble in hour 15") and tab.is_visible("Bittern's rope snapped.")
  wait_for_lookout()
  tab.click("Go back to hour 14")
  expect tab.is_visible("Hour 14 of 24") and tab.is_visible("4 moves left this hour")
  expect lengths(tab) == "14 10 13 14 12 11"
  tab.click("Redo")
  expect tab.is_visible("Trouble in hour 15") and tab.is_disabled("Redo")
}

test "Go back passes an hour that hints don't win from, and its steps wait through a reload" {
  set_time_limit(2m)
  tab = open_tab("/")
  store_save(tab, save(:spring, ""))
  for key in "2 3 d 3 3 3 1 1 1 1 1 3".words() { tab.press(key) }
  expect offered(tab) == "" and dead_end(tab) == ""
  tab.press("d")
  expect offered(tab) == "Go back to hour 0" and lengths(tab) == "9 9 9 9 11 10"
  expect dead_end(tab) == "Hour 2 is a dead end"
  tab.click("Go back to hour 0")
  tab.reload()
  expect lengths(tab) == "11 10 6 9 11 10" and tab.is_disabled("Undo")
  tab.click("New game")
  expect tab.is_visible("Dealing ends the game that you're playing.")
  tab.click("Cancel")
  for _ in 0..5 { tab.click("Redo") }
  wait_for_lookout()
  expect dead_end(tab) == "Hour 2 is a dead end" and tab.is_disabled("Redo")
}

test "after Go back, the old course can be taken up by hand, or left" {
  set_time_limit(2m)
  tab = open_tab("/")
  store_save(tab, save(:spring, spring_dead_end))
  wait_for_lookout()
  tab.click("Go back to hour 0")
  shift(tab, "fish 1 on Bittern", "Curlew")
  for key in ["4", "5"] { tab.press(key) }
  expect prompt_shown(tab) == "The anchor 5 doesn't match the fish 1 on Eider."
  for _ in 0..4 { tab.click("Redo") }
  wait_for_lookout()
  expect dead_end(tab) == "Hour 2 is a dead end"
  for button in ["Go back to hour 0", "Redo", "Redo"] { tab.click(button) }
  shift(tab, "shell 2 on the coil", "Avocet")
  expect lengths(tab) == "13 9 7 9 11 10" and tab.is_disabled("Redo")
}

test "Go back keeps the steps that were already waiting, behind its own" {
  tab = open_tab("/")
  store_save(tab, save(:spring, "{spring_dead_end} -"))
  wait_for_lookout()
  for button in ["Take back the draw", "Go back to hour 0"] { tab.click(button) }
  for _ in 0..6 { tab.click("Redo") }
  expect tab.is_visible("Trouble in hour 3")
}

test "one game's way back isn't offered in another, and a tab that's behind only catches up" {
  tab = open_tab("/")
  store_save(tab, save(:neap, "o6C - - - -"))
  expect offered(tab) == "Go back to hour 3"
  store_save(tab, save(:neap, "-"))
  expect tab.is_disabled("Finding a way back") and offered(tab) == "Go back to hour 0"
  missed = save_with_waiting(:neap, "o6C -", "o6D")
  store_save(tab, missed, is_heard: false)
  tab.click("Go back to hour 0")
  expect stored_save(tab) == missed and tab.is_visible("Hour 1 of 24")
  expect prompt_shown(tab) == "Get ready for the hours ahead, or draw to move the tide."
}

test "a save with a seed that hints can't win is promised no way back" {
  set_time_limit(2m)
  tab = open_tab("/")
  store_save(tab, save(:neap, "-").replace(`"seed":1`, `"seed":5`))
  expect offered(tab) == "" and tab.is_visible("Trouble in hour 1")
}
