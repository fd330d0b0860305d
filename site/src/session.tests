import test_tabs { BrowserTab, css, open_blank_tab, open_tab }
import ./helpers {
  dealt_lengths, lengths, nearly_won, prompt_shown, shift, store_save, stored_save,
  wait_for_lookout,
}
import ./recorded { recording, save, save_with_waiting }
import ./tides { Tides }

with test_tabs

test "a game outlasts a reload, and can still be undone" {
  tab = open_tab("/")
  shift(tab, "shell 4 on the coil", "Curlew")
  tab.click("Draw")
  tab.reload()
  expect lengths(tab) == "11 12 11 10 12 11" and tab.is_visible("Hour 1 of 24")
  for _ in 0..2 { tab.click("Undo") }
  expect lengths(tab) == dealt_lengths
}

test "two tabs share the game, and one lets go of a card that the other has moved" {
  first = open_tab("/")
  second = open_tab("/")
  first.click("shell 4 on the coil")
  shift(second, "shell 4 on the coil", "Dunlin")
  expect lengths(first) == "11 12 7 14 12 11" and first.count(css(".held, .destination")) == 0
}

test "a tab that has fallen behind catches up, and doesn't draw in a position it never showed" {
  tab = open_tab("/")
  shift(tab, "shell 4 on the coil", "Dunlin")
  in_danger = stored_save(tab)
  shift(tab, "shell 4 on Dunlin", "Curlew")
  store_save(tab, in_danger, is_heard: false)
  tab.click("Draw")
  expect lengths(tab) == "11 12 7 14 12 11" and tab.is_visible("Hour 0 of 24")
}

test "a tab that has fallen behind doesn't undo a step that it never showed" {
  tab = open_tab("/")
  shift(tab, "shell 4 on the coil", "Curlew")
  store_save(tab, save(:neap, "o6C - o6D"), is_heard: false)
  tab.click("Undo")
  expect lengths(tab) == "11 12 11 14 12 11"
  tab.click("Undo")
  expect lengths(tab) == "11 12 11 10 12 11" and tab.is_visible("Hour 1 of 24")
}

test "two tabs share the waiting steps" {
  first = open_tab("/")
  second = open_tab("/")
  shift(first, "shell 4 on the coil", "Curlew")
  first.click("Undo")
  second.click("Redo")
  expect lengths(first) == "11 12 11 10 12 11" and first.is_disabled("Redo")
}

test "a tab that has missed a move and its Undo catches up, and can then redo the move" {
  other = open_tab("/", browser: "other")
  shift(other, "shell 4 on the coil", "Curlew")
  other.click("Undo")
  tab = open_tab("/")
  store_save(tab, stored_save(other), is_heard: false)
  tab.click("Draw anyway")
  expect tab.is_visible("Hour 0 of 24") and lengths(tab) == dealt_lengths
  tab.click("Redo")
  expect lengths(tab) == "11 12 11 10 12 11" and tab.is_visible("3 moves left this hour")
}

test "a waiting step that isn't allowed is dropped from a save" {
  tab = open_tab("/")
  store_save(tab, save_with_waiting(:neap, "", "A99o - -"))
  tab.click("Redo")
  expect tab.is_visible("Trouble in hour 1") and tab.is_disabled("Redo")
}

test "a tab that has fallen behind doesn't call matching cards a mismatch" {
  tab = open_tab("/")
  tab.click("shell 5 on Fulmar")
  store_save(tab, save(:neap, "o6C"), is_heard: false)
  tab.click("Put on Avocet")
  expect lengths(tab) == "11 12 11 10 12 11"
  expect prompt_shown(tab) == "Get ready for the hours ahead, or draw to move the tide."
}

test "a tab that has fallen behind warns of the game that a deal would end, and then deals" {
  tab = open_tab("/")
  store_save(tab, save(:neap, "o6C - o6D - - -"), is_heard: false)
  tab.click("New game")
  tab.type("Deal number", "2")
  tab.click("Deal")
  expect tab.is_visible("Dealing ends the game that you're playing.")
  tab.press("enter")
  expect tab.is_visible("Neap tides, deal 1")
  tab.click("Deal")
  expect tab.is_visible("Neap tides, deal 2") and tab.is_visible("Hour 0 of 24")
}

test "a double click on Deal doesn't erase the game that its first half caught up with" {
  missed = save(:neap, "o6C - - - -")
  tab = open_tab("/")
  tab.set_reduced_motion(true)
  store_save(tab, missed, is_heard: false)
  tab.click("New game")

  // The warning pushes the button down, and this point stays on it.
  tab.point_at("Deal", 20.0, tab.bounding_box("Deal").height - 2.0)
  tab.double_click("Deal")
  expect stored_save(tab) == missed
  expect tab.is_visible("Dealing ends the game that you're playing.")
}

test "a tab that has missed a new deal catches up, though neither game has a step" {
  tab = open_tab("/")
  dealt = save(:middling, "")
  store_save(tab, dealt, is_heard: false)
  tab.click("Draw anyway")
  expect tab.is_visible("Middling tides, deal 1") and tab.is_visible("Hour 0 of 24")
  expect lengths(tab) == "10 11 6 9 11 10" and stored_save(tab) == dealt
}

test "a move, a draw, Undo, Redo and a deal each spare a missed game that differs in just one part" {
  set_time_limit(2m)
  shown = save_with_waiting(:neap, "F1C", "-")
  missed = each(
    shown.replace("neap", "middling"),
    shown.replace(`"number":1`, `"number":2`),
    shown.replace(`"seed":1`, `"seed":5`),
    save_with_waiting(:neap, "F1A", "-"),
    save(:neap, "F1C"),
  )
  tab = open_tab("/")
  for buttons in [
    "shell 4 on the coil, Put on Dunlin",
    "Draw anyway",
    "Undo",
    "Redo",
    "New game, Deal",
  ] {
    store_save(tab, shown)
    store_save(tab, missed, is_heard: false)
    for button in buttons.split_text(", ") { tab.click(button) }
    expect (buttons, stored_save(tab)) == (buttons, some(missed))

    // If the missed game's step had been refused, its steps would differ too.
    tab.press("escape")
    expect tab.is_visible("3 moves left this hour")
  }
}

// The buttons are read off the page, so that one which is added later is tried too.
const every_button = "button:enabled:not([id^=card-])"

test "no button in a tab that has fallen behind writes over the game that it missed" {
  set_time_limit(3m)
  shown = each("", "o6C -", "-", recording(:neap).steps[..])
  missed = save(:spring, "E1C o6E o5B -")
  tab = open_tab("/")
  store_save(tab, save(:neap, shown))
  wait_for_lookout()
  labels = tab.texts(css(every_button))
  expect labels.has("New game") and labels.has("Go back to hour 0") == (shown == "-")
  for label in labels {
    store_save(tab, save(:neap, shown))
    wait_for_lookout()
    store_save(tab, missed, is_heard: false)
    tab.click(css(every_button, text: label))
    if tab.count(css("dialog")) > 0 { tab.click(css("dialog .primary")) }
    expect (label, stored_save(tab)) == (label, some(missed))
    tab.press("escape")
  }
}

// Neither Go back nor two presses of Undo reach back as far as these steps.
fn has_its_opening(tab: BrowserTab) -> Bool {
  opening = save(:neap, "o6C -").replace("]}", "")
  stored_save(tab) is some(stored) and stored.starts_with(opening)
}

test "no button erases a game that isn't won without a warning, even if it's pressed twice" {
  set_time_limit(4m)
  played = each("o6C - o6D -", "o6C - - - -")
  by_key = each(false, true)
  tab = open_tab("/")
  store_save(tab, save(:neap, played))
  wait_for_lookout()
  var erased_by = List<Text>()
  for label in tab.texts(css(every_button)) {
    store_save(tab, save(:neap, played))
    wait_for_lookout()
    button = css(every_button, text: label)
    if by_key {
      tab.press_in(button, "enter")
      tab.press("enter")
    } else {
      tab.double_click(button)
    }

    expect (label, has_its_opening(tab)) == (label, true)
    said = tab.texts(css("dialog")).first() else continue
    tab.click(css("dialog .primary, dialog .danger"))
    if has_its_opening(tab) { continue }
    expect said.contains("Dealing ends the game") or said.contains("Starting over erases it")
    erased_by.push(label)
  }

  expect erased_by.has("New game")
}

test "a save that's unreadable, or has an impossible move, gives a sound game" {
  tab = open_blank_tab()
  deal = `"deal":{"tides":"neap","number":1,"seed":1}`
  cheat = `{"shift":{"grip":{"pile":{"rope":2},"start":99},"to":"coil"}}`
  store_save(tab, "nonsense")
  tab.visit("/")
  expect lengths(tab) == dealt_lengths and tab.is_visible("Hour 0 of 24")
  store_save(tab, "\{{deal},\"steps\":[{cheat},\"draw\"]}")
  expect lengths(tab) == dealt_lengths and tab.is_visible("Hour 1 of 24")
}

test "a step that's skipped in a save isn't undone, or counted as a move" {
  tab = open_tab("/")
  store_save(tab, save(:neap, "- - -"))
  tab.click("Take back the draw")
  expect tab.is_visible("Hour 0 of 24") and tab.is_disabled("Undo")
  store_save(tab, save(:neap, "A99o {recording(:neap).steps}"))
  expect tab.is_visible("You brought six boats through two tides in 23 moves.")
}

test "the game goes on when nothing can be saved" {
  tab = open_tab("/")
  tab.set_storage_full(true)
  shift(tab, "shell 4 on the coil", "Curlew")
  tab.click("Draw")
  expect lengths(tab) == "11 12 11 10 12 11" and tab.is_visible("Hour 1 of 24")
}

test "a save from the first release is taken up where it stopped, on each level" {
  set_time_limit(2m)
  tab = open_blank_tab()
  for level in Tides.all {
    won = recording(level)
    store_save(tab, save(level, nearly_won(level)), is_heard: false)
    tab.visit("/")
    expect tab.is_visible("{level.title}, deal 1") and tab.is_visible("Hour 23 of 24")
    tab.click("Draw")
    expect tab.is_visible("You brought six boats through two tides in {won.move_count} moves.")
    expect stored_save(tab) == save(level, won.steps)
  }

  tab.click("Play another")
  expect tab.texts(css(".record"))
    == ["1 won, best 23 moves", "1 won, best 41 moves", "1 won, best 38 moves"]
}
