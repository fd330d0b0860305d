import test_tabs { css, open_tab }
import ./helpers { counts, shift }

with test_tabs

test "the tide table moves on with each draw" {
  tab = open_tab("/")
  expect tab.texts(css("#tide-table li"))
    == ["now 7", "+1 8 1", "+2 9 1", "+3 10 1", "+4 11 2", "+5 11 2", "+6 11 2"]
  expect tab.texts(css("#tide-table text")) == ["7", "11", "7", "13", "7"]
  shift(tab, "shell 4 on the coil", "Curlew")
  for _ in 0..2 { tab.click("Draw") }
  expect tab.is_visible("Hour 2 of 24")
  expect tab.texts(css("#tide-table b")) == ["9", "10", "11", "11", "11", "10", "9"]
  expect tab.attribute(css(".past"), "points") == "6,30 18,38 30,46"
  expect tab.attribute(css("#tide-table circle"), "cx") == "30"
  expect tab.attribute(css("#tide-table circle"), "cy") == "46"
}

test "a boat with two hazards counts once, and an hour is counted though an earlier one would lose" {
  tab = open_tab("/")
  shift(tab, "shell 6 + shell 5 on Fulmar", "Curlew")
  expect counts(tab) == "4 3 1 2 2 2"
}

test "a lost game has no counts, until the draw is taken back" {
  tab = open_tab("/")
  tab.click("Draw anyway")
  expect counts(tab) == "" and tab.texts(css("#tide-table b")).join(" ") == "8 9 10 11 11 11 10"
  tab.click("Take back the draw")
  expect counts(tab) == "1 1 1 2 2 2"
}
