import test_tabs { css, open_tab }
import ./helpers { shift }

with test_tabs

test "the tide table moves on with each draw" {
  tab = open_tab("/")
  expect tab.texts(css("#tide-table li"))
    == ["now 7", "+1 8", "+2 9", "+3 10", "+4 11", "+5 11", "+6 11"]
  expect tab.texts(css("#tide-table text")) == ["7", "11", "7", "13", "7"]
  shift(tab, "shell 4 on the coil", "Curlew")
  for _ in 0..2 { tab.click("Draw") }
  expect tab.is_visible("Hour 2 of 24")
  expect tab.texts(css("#tide-table b")) == ["9", "10", "11", "11", "11", "10", "9"]
  expect tab.attribute(css(".past"), "points") == "6,30 18,38 30,46"
  expect tab.attribute(css("#tide-table circle"), "cx") == "30"
  expect tab.attribute(css("#tide-table circle"), "cy") == "46"
}
