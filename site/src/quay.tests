import test_tabs { css, open_tab, wait }
import ./helpers { click_at, dealt_lengths, drag_to, lengths, middle, prompt_shown, shift }

with test_tabs

test "a card that's put on a bare bollard is tied to it" {
  (width, height) = each((1280, 800), (375, 667))
  is_dragged = each(true, false)
  tab = open_tab("/")
  tab.resize(width, height)
  wait(1s)
  shift(tab, "shell 6 + shell 5 on Fulmar", "Curlew")
  bollard = middle(tab.bounding_boxes(css(".bollard"))[5])
  if is_dragged {
    drag_to(tab, "shell 5 on Curlew", bollard)
  } else {
    tab.click("shell 5 on Curlew")
    click_at(tab, bollard)
  }

  expect lengths(tab) == "11 12 13 10 12 5"
  expect tab.is_visible("shell 4 on the coil") and tab.is_visible("2 moves left this hour")
}

test "a card that a bollard's rope can't take stays where it was, though it matches the coil" {
  tab = open_tab("/")
  wait(1s)
  drag_to(tab, "fish 4 on Dunlin", middle(tab.bounding_boxes(css(".bollard"))[1]))
  expect lengths(tab) == dealt_lengths and tab.is_visible("4 moves left this hour")
  expect prompt_shown(tab) == "The fish 4 doesn't match the star 2 on Bittern."
  drag_to(tab, "fish 4 on Dunlin", middle(tab.bounding_box("shell 4 on the coil")))
  expect lengths(tab) == "11 12 7 6 12 11" and tab.is_visible("fish 4 on the coil")
}
