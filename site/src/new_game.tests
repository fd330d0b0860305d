import test_tabs { css, open_tab, role }
import ./helpers {
  dealt_lengths, encloses, lengths, nearly_won, number, open_device, shift, store_save,
}
import ./recorded { recording, save }

with test_tabs

test "a chosen deal has its own cards, and is the same for a friend" {
  for browser in ["mine", "a friend's"] {
    tab = open_tab("/", browser: browser)
    tab.click("shell 4 on the coil")
    tab.click("New game")
    tab.type("Deal number", "2")
    tab.click("Deal")
    expect tab.is_visible("Neap tides, deal 2") and lengths(tab) == "12 12 7 11 9 11"
    expect tab.count(css(".held")) == 0 and tab.count(role(:dialog)) == 0
  }
}

test "the numbers that are offered are from 1 to 9999, and aren't all the same" {
  set_time_limit(2m)
  tab = open_tab("/")
  var offered = Set<Int>()
  for _ in 0..20 {
    tab.click("New game")
    offer = number(tab.value("Deal number"))
    tab.click("Deal")
    expect 1 <= offer <= 9999 and tab.is_visible("Neap tides, deal {offer}")
    offered.add(offer)
  }

  expect offered.size > 1
}

test "today's deal on spring tides has three moves an hour, and its own tide table" {
  tab = open_tab("/")
  tab.click("New game")
  tab.click(css("[value=spring]"))
  tab.click("Today's")
  tab.click("Deal")
  tab.reload()
  expect tab.is_visible("Spring tides, deal 20270301") and tab.is_visible("3 moves left this hour")
  expect tab.texts(css("#tide-table text")) == ["6", "13", "6", "14", "6"]
}

test "a bad number deals nothing, and Cancel keeps the game" {
  tab = open_tab("/")
  shift(tab, "shell 4 on the coil", "Curlew")
  tab.click("New game")
  expect tab.has_text(role(:dialog), "Dealing ends the game that you're playing.")
  for entry in ["", "0", "100000000", "kelp"] {
    tab.type("Deal number", entry)
    tab.click("Deal")
    expect tab.count(role(:dialog)) == 1
  }

  tab.click("Cancel")
  expect lengths(tab) == "11 12 11 10 12 11"
  tab.click("New game")
  tab.click(css("[value=spring]"))
  for button in ["Same again", "Deal"] { tab.click(button) }
  expect lengths(tab) == dealt_lengths and tab.is_disabled("Undo")
}

test "the dialog warns of just those games that have steps and aren't won" {
  tab = open_tab("/")
  for (saved, is_warned) in [
    (save(:neap, ""), false),
    (save(:neap, "o6C"), true),
    (save(:neap, "-"), true),
    (save(:neap, nearly_won(:neap)), true),
    (save(:neap, recording(:neap).steps), false),
  ] {
    store_save(tab, saved)
    tab.click("New game")
    expect (saved, tab.has_text(role(:dialog), "Dealing ends the game")) == (saved, is_warned)
    tab.click("Cancel")
  }
}

test "the warning is in view from each control that can deal, even if the dialog has to scroll" {
  tab = open_device(667, 300, has_touch: false)
  for button in ["Draw anyway", "New game"] { tab.click(button) }
  for control in [css("[value=neap]"), "Deal number", "Deal"] {
    tab.hover(control)
    warning = tab.bounding_box(css("dialog strong", showing: "Dealing ends"))
    expect (control, encloses(tab.bounding_box(role(:dialog)), warning)) == (control, true)
  }
}

test "each level gives its terms, and a loss isn't logged as a win" {
  tab = open_tab("/")
  for button in ["Draw anyway", "New game"] { tab.click(button) }
  expect tab.texts(css(".record")) == ["Not won yet", "Not won yet", "Not won yet"]
  expect tab.texts(css(".terms")) == [
    "The water falls up to 6 fathoms. 4 moves an hour.",
    "The water falls up to 7 fathoms. 4 moves an hour.",
    "The water falls up to 8 fathoms. 3 moves an hour.",
  ]
}

// The other tests of deal numbers run as native code, and this runs the page's JavaScript.
test "the page passes over the same shuffles, so a number gives its usual cards on each level" {
  tab = open_tab("/")
  for (level, dealt) in [
    ("neap", "10 7 10 10 10 11"),
    ("middling", "10 11 6 11 10 9"),
    ("spring", "11 6 9 11 10 10"),
  ] {
    tab.click("New game")
    tab.click(css("[value={level}]"))
    tab.type("Deal number", "20270108")
    tab.click("Deal")
    expect lengths(tab) == dealt
  }
}
