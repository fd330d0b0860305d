import test_tabs { css, open_tab, role }
import ./helpers { dealt_lengths, lengths, prompt_shown }

with test_tabs

test "the keys splice, draw, undo and ask for a hint" {
  tab = open_tab("/")
  for key in ["c", "3", "d"] { tab.press(key) }
  expect lengths(tab) == "11 12 11 10 12 11" and tab.is_visible("Hour 1 of 24")
  for key in ["u", "u", "u", "h"] { tab.press(key) }
  expect lengths(tab) == dealt_lengths and tab.texts(css(".held")) == ["4"]
  tab.press("2")
  expect prompt_shown(tab) == "The shell 4 doesn't match the star 2 on Bittern."
}

test "each rope's key lifts its own end card" {
  tab = open_tab("/")
  for berth, end in ["3", "2", "1", "4", "6", "5"] {
    tab.press("{berth + 1}")
    expect tab.texts(css(".held")) == [end]
    tab.press("escape")
  }
}

test "a rope's key takes more of the run each time, and then lets go" {
  tab = open_tab("/")
  for held_count in [1, 2, 0, 1, 2] {
    tab.press("5")
    expect tab.count(css(".held")) == held_count
  }

  tab.press("4")
  expect lengths(tab) == "11 12 7 22 0 11"
  tab.press("5")
  expect tab.count(css(".held")) == 0
}

test "holding D draws once, and the keys rest while the help is open" {
  tab = open_tab("/")
  for key in ["c", "3"] { tab.press(key) }
  tab.key_down("d")
  tab.key_repeat("d")
  tab.key_up("d")
  tab.click("How to play")
  expect tab.has_text(role(:dialog), "you have 4 moves before each draw")
  tab.press("d")
  tab.press("escape")
  expect tab.count(role(:dialog)) == 0 and tab.is_visible("Hour 1 of 24")
}

test "the help explains looking ahead, the ways back and links, and lists their keys" {
  tab = open_tab("/")
  for control in ["How to play", css("summary")] { tab.click(control) }
  expect tab.texts(css(".rules h3"))[5..]
    == ["Look ahead", "Choose an hour", "Dead ends", "Go back", "Redo", "Links"]
  for label in ["Redo", "Look later", "Look sooner"] { expect tab.has_text(css(".keys"), label) }
}

test "no key lifts a card once the game is lost" {
  tab = open_tab("/")
  for key in ["d", "h", "c"] {
    tab.press(key)
    expect tab.count(css(".held")) == 0 and prompt_shown(tab).starts_with("Undo turns the tide")
  }
}
