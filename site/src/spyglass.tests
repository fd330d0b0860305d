import test_tabs { BrowserTab, css, open_tab, wait }
import ./helpers {
  before_last_draw, chosen, counts, hour_button, is_near, lengths, nearly_won, outlook, shift,
  store_save, stored_save, warnings,
}
import ./recorded { save }

with test_tabs

fn signs(tab: BrowserTab) -> Text {
  tab.texts(css(".shared")).join(" ").replace("slack ", "").replace("/10", "")
}

test "a later hour is shown beside the harbor warning, and follows the moves until the draw" {
  tab = open_tab("/")
  expect counts(tab) == "1 1 1 2 2 2" and chosen(tab) == "+1" and outlook(tab) == []
  tab.click("+4, hour 4: 11 fathoms, 2 boats in danger")
  expect tab.texts(css(".next-drop")) == ["11"] and tab.texts(css(".later .how-far")) == ["+4"]
  expect signs(tab) == "1 1 0 1 1" and tab.is_visible("4 moves left this hour")
  expect outlook(tab)
    == ["Outlook for hour 4", "Curlew would snap 4 short", "Dunlin would snap 1 short"]
  expect warnings(tab) == ["Curlew will snap 1 short"] and tab.texts(css(".warned")) == ["Curlew 7"]
  shift(tab, "shell 4 on the coil", "Curlew")
  expect outlook(tab) == ["Outlook for hour 4", "Dunlin would snap 1 short"]
  expect counts(tab) == "0 0 0 1 1 1" and tab.is_visible("No harbor warning")
  expect tab.count(css(".warned")) == 0
  tab.click("Draw")
  expect tab.is_visible("Hour 1 of 24") and chosen(tab) == "+1" and counts(tab) == "0 0 1 1 1 0"
  expect outlook(tab) == [] and tab.count(css("#harbor .later, .how-far")) == 0
}

test "the outlook, the signs and the swings show the chosen hour's collisions" {
  tab = open_tab("/")
  shift(tab, "shell 6 + shell 5 on Fulmar", "Curlew")
  expect tab.count(css(".shared.fouled")) == 2 and tab.count(css(".swing.fouled")) == 3
  tab.click(hour_button(2))
  expect outlook(tab) == [
    "Outlook for hour 2",
    "Bittern and Curlew would collide 2 over",
    "Fulmar would snap 9 short",
  ]
  expect signs(tab) == "5 12 10 4 3" and tab.texts(css(".shared.fouled")) == ["slack 12/10"]
  expect tab.count(css(".swing.fouled")) == 2 and tab.count(css(".warned")) == 4
}

test "the dashed line and the swings are drawn for the chosen hour" {
  tab = open_tab("/")
  tab.click(hour_button(3))
  wait(2s)

  // Dunlin's rope is ten fathoms long, and a fathom of slack is 30 pixels across.
  end = tab.bounding_box("fish 4 on Dunlin")
  line = tab.bounding_box(css(".next-drop path"))
  expect is_near(line.y + line.height, end.y + end.height)
  expect is_near(tab.bounding_boxes(css(".swing"))[1].width, 60.0)
}

test "a safe hour says so, though the next draw isn't safe" {
  tab = open_tab("/")
  store_save(tab, save(:neap, "o6C - - -"))
  tab.click(hour_button(4))
  expect outlook(tab) == ["Outlook for hour 7"] and tab.is_visible("Every boat would ride safely.")
  expect warnings(tab) == ["Dunlin will snap 1 short"] and tab.is_visible("Draw anyway")
}

test "the arrows go along the row and stop at its ends, and looking leaves held cards held" {
  tab = open_tab("/")
  tab.click("Hint")
  for (key, ahead) in [("left", 1), ("right", 2), ("right", 3), ("left", 2)] {
    tab.press(key)
    expect chosen(tab) == "+{ahead}"
  }

  tab.press_in(hour_button(5), "enter")
  expect chosen(tab) == "+5"
  tab.click(hour_button(6))
  tab.press("right")
  expect chosen(tab) == "+6" and stored_save(tab) is none
  tab.click(css(".destination:not(.faint)"))
  expect lengths(tab) == "11 12 11 10 12 11" and tab.is_visible("3 moves left this hour")
}

test "the choice outlasts a move's Undo, but not a change of hour, a deal or a reload" {
  tab = open_tab("/")
  shift(tab, "shell 4 on the coil", "Curlew")
  tab.click(hour_button(3))
  tab.click("Undo")
  expect chosen(tab) == "+3"
  for buttons in [
    "Draw anyway, Take back the draw",
    "New game, Same again, Deal",
    "New game, Deal",
  ] {
    tab.click(hour_button(3))
    for button in buttons.split_text(", ") { tab.click(button) }
    expect (buttons, chosen(tab)) == (buttons, "+1")
  }

  tab.click(hour_button(3))
  tab.reload()
  expect chosen(tab) == "+1"
}

test "another tab's move leaves the choice, and its draw or its deal ends it for good" {
  tab = open_tab("/")
  for changed in [save(:neap, "o6C -"), save(:spring, "")] {
    tab.click(hour_button(3))
    store_save(tab, save(:neap, "o6C"))
    expect chosen(tab) == "+3"
    for saved in [changed, save(:neap, "")] {
      store_save(tab, saved)
      expect chosen(tab) == "+1"
    }
  }
}

test "no hour past the last can be chosen, and a finished game has no counts or outlook" {
  tab = open_tab("/")
  store_save(tab, save(:neap, before_last_draw(nearly_won(:neap))))
  expect tab.is_visible("Hour 22 of 24")
    and tab.texts(css("#tide-table button small")) == ["+1", "+2"]
  for key in ["right", "right"] { tab.press(key) }
  expect outlook(tab) == ["Outlook for hour 24"]
  for key in ["d", "right", "d", "right"] { tab.press(key) }
  expect tab.is_visible("The fleet is safe") and counts(tab) == "" and outlook(tab) == []
  store_save(tab, save(:neap, "-"))
  tab.press("right")
  expect tab.count(css("#tide-table button")) == 0 and outlook(tab) == []
}
