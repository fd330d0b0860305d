import test_tabs { css, open_tab }
import ./helpers { dealt_lengths, lengths, prompt_shown, shift, store_save }
import ./recorded { save }

with test_tabs

test "a hint lifts the card and lights one end, but doesn't make the move" {
  tab = open_tab("/")
  tab.double_click("Hint")
  expect prompt_shown(tab) == "The pilot would move shell 4 to Curlew, then draw."
  expect lengths(tab) == dealt_lengths
  tab.click(css(".destination:not(.faint)"))
  expect lengths(tab) == "11 12 11 10 12 11"
  tab.click("Hint")
  expect prompt_shown(tab) == "The pilot would draw now."
}

test "a hint is dropped when another card is picked up" {
  tab = open_tab("/")
  tab.click("Hint")
  expect tab.count(css(".faint")) == 3
  tab.click("fish 6 on Eider")
  expect tab.count(css(".faint")) == 0 and tab.is_visible("Put on Dunlin")
}

test "the pilot owns up to being stuck" {
  tab = open_tab("/")
  for _ in 0..2 {
    shift(tab, "shell 5 on Fulmar", "Avocet")
    shift(tab, "shell 5 on Avocet", "Fulmar")
  }

  tab.click("Hint")
  expect prompt_shown(tab).starts_with("The pilot sees no way")
}

test "hints clear a warning even if things have to get worse first" {
  tab = open_tab("/")
  for saved in [save(:neap, "C1F B3C -"), save(:middling, "F1C B2F E2D - -")] {
    store_save(tab, saved)
    for _ in 0..4 {
      tab.click("Hint")
      expect prompt_shown(tab).starts_with("The pilot would move")
      tab.click(css(".destination:not(.faint)"))
    }

    expect tab.is_visible("No harbor warning")
  }
}
