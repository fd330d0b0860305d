import test_tabs { BrowserTab, css, open_tab }
import ./helpers { lengths, neap_dead_end, prompt_shown, shift, spring_dead_end, wait_for_lookout }
import ./recorded { save }

with test_tabs

fn dead_end(tab: BrowserTab) -> Text { tab.texts(css("#dead-end h2")).join("") }

const pilot_agrees = "The pilot sees no way to clear this warning. This hour is a dead end."

test "a dead end is called unasked, for the whole of its hour and no other, and Hint agrees" {
  set_time_limit(2m)
  tab = open_tab("/")
  for key in "1 3 d 2 1 d d".words() {
    wait_for_lookout()
    expect dead_end(tab) == ""
    tab.press(key)
  }

  wait_for_lookout()
  expect dead_end(tab) == "Hour 3 is a dead end" and lengths(tab) == "10 10 10 10 12 11"
  expect prompt_shown(tab) == "No moves from this hour's start could clear the warning."
  tab.click("Hint")
  expect prompt_shown(tab) == pilot_agrees
  shift(tab, "fish 5 on the coil", "Bittern")
  expect dead_end(tab) == "Hour 3 is a dead end" and lengths(tab) == "10 15 10 10 12 11"
  tab.reload()
  wait_for_lookout()
  expect dead_end(tab) == "Hour 3 is a dead end"
  tab.click("Draw anyway")
  expect dead_end(tab) == ""
  for _ in 0..2 {
    tab.click("Undo")
    expect dead_end(tab) == "Hour 3 is a dead end"
  }

  tab.click("Undo")
  expect dead_end(tab) == "" and tab.is_visible("Hour 2 of 24")
}

test "wasting the moves of an hour that had a way out doesn't make it a dead end" {
  tab = open_tab("/")
  shift(tab, "shell 6 + shell 5 on Fulmar", "Curlew")
  for _ in 0..2 {
    for key in "3 6 6 3".words() { tab.press(key) }
  }

  wait_for_lookout()
  expect tab.is_visible("0 moves left this hour") and lengths(tab) == "11 12 13 10 12 5"
  tab.click("Hint")
  expect prompt_shown(tab) == "The pilot sees no way to clear this warning. Undo a few steps."
  expect dead_end(tab) == ""
}

test "the draw doesn't wait for the search, and a hint that comes before its answer agrees after" {
  tab = open_tab("/")
  tab.store(:local, "voyage", save(:spring, spring_dead_end[..spring_dead_end.size - 1]))
  tab.click("Draw")
  expect tab.is_visible("Hour 2 of 24") and dead_end(tab) == ""
  tab.click("Hint")
  wait_for_lookout()
  expect dead_end(tab) == "Hour 2 is a dead end" and prompt_shown(tab) == pilot_agrees
}

test "an answer isn't shown in a position that the game has gone to since" {
  tab = open_tab("/")
  tab.store(:local, "voyage", save(:spring, spring_dead_end))
  tab.click("Undo")
  wait_for_lookout()
  expect dead_end(tab) == ""
  tab.click("Redo")
  wait_for_lookout()
  expect dead_end(tab) == "Hour 2 is a dead end"

  // This is hour 2 of the same deal, reached another way.
  tab.store(:local, "voyage", save(:spring, "E1C o6E o5B - o5F o4A o3D -"))
  expect dead_end(tab) == "" and tab.is_visible("Hour 2 of 24")
}
