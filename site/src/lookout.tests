import test_tabs { open_tab }
import ./helpers {
  before_last_draw, dead_end_shown, go_back_offer, pilot_agrees, prompt_shown, spring_dead_end,
  store_save, stored_save, wait_for_lookout,
}
import ./recorded { save, save_with_waiting }

with test_tabs

test "the draw doesn't wait for the search, and a hint that comes before its answer agrees after" {
  tab = open_tab("/")
  store_save(tab, save(:spring, before_last_draw(spring_dead_end)))
  tab.click("Draw")
  expect tab.is_visible("Hour 2 of 24") and dead_end_shown(tab) == ""
  tab.click("Hint")
  wait_for_lookout()
  expect dead_end_shown(tab) == "Hour 2 is a dead end" and prompt_shown(tab) == pilot_agrees
}

test "an answer isn't shown in a position that the game has gone to since" {
  tab = open_tab("/")
  store_save(tab, save(:spring, spring_dead_end))
  tab.click("Undo")
  wait_for_lookout()
  expect dead_end_shown(tab) == ""
  tab.click("Redo")
  wait_for_lookout()
  expect dead_end_shown(tab) == "Hour 2 is a dead end"

  // This is hour 2 of the same deal, reached another way.
  store_save(tab, save(:spring, "E1C o6E o5B - o5F o4A o3D -"))
  expect dead_end_shown(tab) == "" and tab.is_visible("Hour 2 of 24")
}

test "one game's way back isn't offered in another, and a tab that's behind only catches up" {
  tab = open_tab("/")
  store_save(tab, save(:neap, "o6C - - - -"))
  expect go_back_offer(tab) == "Go back to hour 3"
  store_save(tab, save(:neap, "-"))
  expect tab.is_disabled("Finding a way back") and go_back_offer(tab) == "Go back to hour 0"
  missed = save_with_waiting(:neap, "o6C -", "o6D")
  store_save(tab, missed, is_heard: false)
  tab.click("Go back to hour 0")
  expect stored_save(tab) == missed and tab.is_visible("Hour 1 of 24")
  expect prompt_shown(tab) == "Get ready for the hours ahead, or draw to move the tide."
}
