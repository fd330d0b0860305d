import test_tabs { css, open_tab }
import ./helpers { dealt_lengths, lengths, prompt_shown, shift, store_save, stored_save }
import ./recorded { recording, save, save_with_waiting }

with test_tabs

test "with no moves left and no warning, the prompt says to draw" {
  tab = open_tab("/")
  shift(tab, "shell 4 on the coil", "Dunlin")
  shift(tab, "shell 4 on Dunlin", "Curlew")
  shift(tab, "shell 5 on Fulmar", "Avocet")
  shift(tab, "shell 5 on Avocet", "Fulmar")
  expect tab.is_visible("0 moves left this hour") and tab.is_visible("No harbor warning")
  expect prompt_shown(tab) == "That's all for this hour. Draw to move the tide."
}

test "Redo retakes undone steps one at a time, by button or key, and they outlast a reload" {
  tab = open_tab("/")
  store_save(tab, save(:neap, "o6C - o6D"))
  expect tab.is_disabled("Redo")
  for _ in 0..3 { tab.click("Undo") }
  tab.reload()
  expect lengths(tab) == dealt_lengths and tab.is_disabled("Undo")
  tab.click("Redo")
  expect lengths(tab) == "11 12 11 10 12 11" and tab.is_visible("3 moves left this hour")
  expect stored_save(tab) == save_with_waiting(:neap, "o6C", "- o6D")
  for _ in 0..3 { tab.press("r") }
  expect stored_save(tab) == save(:neap, "o6C - o6D") and tab.is_disabled("Redo")
}

test "the next waiting step keeps the rest, a refused one drops none, and any other drops all" {
  tab = open_tab("/")
  store_save(tab, save_with_waiting(:neap, "", "o6C - o6D -"))
  shift(tab, "shell 4 on the coil", "Curlew")
  for key in ["1", "2", "d"] { tab.press(key) }
  expect stored_save(tab) == save_with_waiting(:neap, "o6C -", "o6D -")
  tab.click("Draw")
  expect stored_save(tab) == save(:neap, "o6C - -") and tab.is_disabled("Redo")
}

test "a draw that was taken back loses again when it's redone" {
  tab = open_tab("/")
  for button in ["Draw anyway", "Take back the draw", "Redo"] { tab.click(button) }
  expect tab.is_visible("Trouble in hour 1") and tab.is_disabled("Redo")
}

test "a redone draw logs its win, once" {
  won = recording(:neap).steps
  tab = open_tab("/")
  store_save(tab, save(:neap, won))
  for _ in 0..2 {
    for button in ["Undo", "Redo", "Play another"] { tab.click(button) }
    expect tab.texts(css(".record")) == ["1 won, best 23 moves", "Not won yet", "Not won yet"]
    tab.click("Cancel")
  }
}

test "New game warns of waiting steps even at the deal, and a deal or Start over drops them" {
  tab = open_tab("/")
  for button in ["Draw anyway", "Undo", "New game"] { tab.click(button) }
  expect tab.is_visible("Dealing ends the game that you're playing.")
  for button in ["Same again", "Deal"] { tab.click(button) }
  expect tab.is_disabled("Redo")
  for button in ["Draw anyway", "Start over", "Erase and start over"] { tab.click(button) }
  expect tab.is_disabled("Redo") and tab.is_disabled("Undo")
}
