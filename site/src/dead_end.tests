import test_tabs { css, open_tab }
import ./helpers {
  dead_end_shown, go_back_offer, lengths, pilot_agrees, prompt_shown, shift, wait_for_lookout,
}

with test_tabs

test "a dead end is called unasked, for the whole of its hour and no other, and Hint agrees" {
  set_time_limit(2m)
  tab = open_tab("/")
  for key in "1 3 d 2 1 d d".words() {
    wait_for_lookout()
    expect dead_end_shown(tab) == ""
    tab.press(key)
  }

  wait_for_lookout()
  expect dead_end_shown(tab) == "Hour 3 is a dead end" and lengths(tab) == "10 10 10 10 12 11"
  expect prompt_shown(tab) == "No moves from this hour's start could clear the warning."
  tab.click("Hint")
  expect prompt_shown(tab) == pilot_agrees
  shift(tab, "fish 5 on the coil", "Bittern")
  expect dead_end_shown(tab) == "Hour 3 is a dead end" and lengths(tab) == "10 15 10 10 12 11"
  tab.reload()
  wait_for_lookout()
  expect dead_end_shown(tab) == "Hour 3 is a dead end"
  tab.click("Draw anyway")
  expect dead_end_shown(tab) == ""
  for _ in 0..2 {
    tab.click("Undo")
    expect dead_end_shown(tab) == "Hour 3 is a dead end"
  }

  tab.click("Undo")
  expect dead_end_shown(tab) == "" and tab.is_visible("Hour 2 of 24")
}

test "wasting the moves of an hour that had a way out doesn't make it a dead end" {
  tab = open_tab("/")
  shift(tab, "shell 6 + shell 5 on Fulmar", "Curlew")
  for _ in 0..2 {
    for key in "3 6 6 3".words() { tab.press(key) }
  }

  wait_for_lookout()
  expect tab.is_visible("0 moves left this hour") and lengths(tab) == "11 12 13 10 12 5"
  tab.click("Hint")
  expect prompt_shown(tab) == "The pilot sees no way to clear this warning. Undo a few steps."
  expect dead_end_shown(tab) == "" and go_back_offer(tab) == ""
  tab.click("Draw anyway")
  expect go_back_offer(tab) == "Go back to hour 0" and tab.count(css("#outcome .go-back")) == 1
}
