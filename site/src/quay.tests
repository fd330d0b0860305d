import test_tabs { BrowserTab, css, open_tab, wait }
import extra/sortable/dragging { Point }
import ./helpers {
  click_at, corner, dealt_lengths, drag_to, lengths, middle, open_device, prompt_shown, shift,
  swipe, tap_at,
}

with test_tabs

fn gauge_marks(tab: BrowserTab) -> Text { tab.texts(css(".gauge text")).join(" ") }

test "the gauge marks every fathom, or every fifth when a long rope has shrunk the scale" {
  tab = open_tab("/")
  expect gauge_marks(tab) == "1 2 3 4 5 6 7 8 9 10 11 12 13 14 15 16"
  for cards in [
    "shell 6 + shell 5 on Fulmar",
    "shell 4 on the coil",
    "fish 4 on Dunlin",
    "fish 6 + fish 6 on Eider",
  ] {
    shift(tab, cards, "Avocet")
  }

  expect lengths(tab) == "42 12 7 6 0 0" and gauge_marks(tab) == "5 10 15 20 25 30 35 40"
}

test "a card that's put on a bare bollard is tied to it" {
  (width, height) = each((1280, 800), (375, 667))
  is_dragged = each(true, false)
  tab = open_device(width, height, has_touch: false, is_animated: true)
  shift(tab, "shell 6 + shell 5 on Fulmar", "Curlew")
  bollard = middle(tab.bounding_boxes(css(".bollard"))[5])
  if is_dragged {
    drag_to(tab, "shell 5 on Curlew", bollard)
  } else {
    tab.click("shell 5 on Curlew")
    click_at(tab, bollard)
  }

  expect lengths(tab) == "11 12 13 10 12 5"
  expect tab.is_visible("shell 4 on the coil") and tab.is_visible("2 moves left this hour")
}

test "a card that a bollard's rope can't take stays where it was, though it matches the coil" {
  tab = open_tab("/")
  wait(1s)
  drag_to(tab, "fish 4 on Dunlin", middle(tab.bounding_boxes(css(".bollard"))[1]))
  expect lengths(tab) == dealt_lengths and tab.is_visible("4 moves left this hour")
  expect prompt_shown(tab) == "The fish 4 doesn't match the star 2 on Bittern."
  drag_to(tab, "fish 4 on Dunlin", middle(tab.bounding_box("shell 4 on the coil")))
  expect lengths(tab) == "11 12 7 6 12 11" and tab.is_visible("fish 4 on the coil")
}

type Gesture = click | drag | tap | slide

const card = "shell 5 on Fulmar"

// Gives the pile that the card ends up on, and then puts it back.
fn put_at(tab: BrowserTab, gesture: Gesture, point: Point) -> Text {
  id = tab.attribute(card, "id") else panic("every card has an id")
  match gesture {
    :click => {
      tab.click(card)
      click_at(tab, point)
    }
    :drag => drag_to(tab, card, point)
    :tap => {
      tab.tap(card)
      tap_at(tab, point)
    }
    :slide => {
      place = tab.bounding_box(card)
      _ = swipe(tab, Point { x: place.x + 10.0, y: place.y + 40.0 }, point)
    }
  }

  pile = tab.name_of(css("#{id}")).replace("shell 5 on ", "")
  expect tab.texts(css(".stock")) == ["24"]
  tab.press("u")
  pile
}

test "all of a bollard counts as its rope, and the coil and its quay as the coil, by any gesture" {
  set_time_limit(4m)
  (width, height) = each((320, 568), (667, 375), (1280, 800))
  tab = open_device(width, height, has_touch: false)
  bollards = tab.bounding_boxes(css(".bollard"))
  top = tab.bounding_box("shell 4 on the coil")
  bottom = tab.bounding_box("star 4, buried on the coil")
  bare_quay = Point { x: middle(bollards[5]).x, y: middle(top).y }
  for gesture in Gesture.all {
    // The card matches the ends of Avocet, Curlew and the coil.
    for berth, pile in ["Avocet", "Fulmar", "Curlew", "Fulmar", "Fulmar", "Fulmar"] {
      point = corner(bollards[berth], berth + Int(gesture))
      expect (gesture, berth, put_at(tab, gesture, point)) == (gesture, berth, pile)
    }

    for point in [corner(top, Int(gesture)), corner(bottom, Int(gesture)), bare_quay] {
      expect (gesture, point, put_at(tab, gesture, point)) == (gesture, point, "the coil")
    }
  }

  for button in [card, "Draw from the stock of 24"] { tab.tap(button) }
  expect tab.texts(css(".stock")) == ["23"]
}
