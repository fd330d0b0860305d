import json
import test_tabs { css, open_tab }
import ./helpers { boat_names, dealt_lengths, lengths, prompt_shown, shift, store_save, warnings }
import ./recorded { save }
import ./voyage { Voyage }

with test_tabs

test "splicing the coil's card clears the warning, and a draw moves the tide" {
  tab = open_tab("/")
  tab.click("shell 4 on the coil")
  expect prompt_shown(tab) == "The shell 4 needs another shell or another 4. Choose a lit end."
  expect tab.texts(css(".destination")) == ["makes 15", "makes 11", "makes 14", "makes 15"]
  tab.click("Put on Curlew")
  expect lengths(tab) == "11 12 11 10 12 11" and tab.is_focused("shell 4 on Curlew")
  expect tab.is_visible("No harbor warning") and tab.count(css(".warned")) == 0
  expect tab.is_visible("3 moves left this hour") and tab.count(css(".token.used")) == 1
  tab.click("Draw from the stock of 24")
  expect tab.is_visible("Next draw, the water falls to 9 fathoms below the quay.")
  expect tab.is_visible("4 moves left this hour")
  tab.click("Draw")
  expect tab.is_visible("anchor 5 on the coil") and tab.texts(css(".stock")) == ["22"]
}

test "a run moves as one, and the warning names every boat that it endangers" {
  tab = open_tab("/")
  tab.click("shell 6 + shell 5 on Fulmar")
  expect tab.count(css(".held")) == 2
  tab.click("Put on Curlew")
  expect lengths(tab) == "11 12 18 10 12 0"
  expect warnings(tab) == [
    "Bittern and Curlew will collide 4 over",
    "Curlew and Dunlin will collide 2 over",
    "Fulmar will snap 8 short",
  ]
  expect tab.texts(css(".warned")) == ["Bittern 12", "Curlew 18", "Dunlin 10", "Fulmar 0"]
  expect tab.texts(css(".shared.fouled")) == ["slack 14/10", "slack 12/10"]
  shift(tab, "star 2 on Bittern", "Fulmar")
  shift(tab, "fish 4 on Dunlin", "the coil")
  expect lengths(tab) == "11 10 18 6 12 2"
}

test "an empty coil's place is lit, and takes any card" {
  tab = open_tab("/?tides=neap&deal=30")
  expect lengths(tab) == "10 11 7 12 11 11"
  shift(tab, "anchor 5 on the coil", "Bittern")
  place = tab.bounding_box("shell 3 on the coil")
  shift(tab, "shell 3 on the coil", "Curlew")
  expect tab.count(css(".on-coil")) == 0
  tab.click("fish 1 on Avocet")
  expect tab.bounding_box(css("[aria-label='Put on the coil'] .glow")) == place
  tab.click("Put on the coil")
  expect lengths(tab) == "9 16 10 12 11 11" and tab.is_visible("1 move left this hour")
  expect tab.is_visible("fish 1 on the coil")
}

test "cards that can't move say why" {
  tab = open_tab("/")
  tab.click("star 6, buried on Curlew")
  expect prompt_shown(tab).starts_with("That isn't a run.") and tab.count(css(".held")) == 0
  tab.click("anchor 1, buried on the coil")
  expect prompt_shown(tab) == "Only the coil's top card is free."
  tab.click("star 2 on Bittern")
  expect prompt_shown(tab).ends_with("no other end has one.")
    and tab.count(css(".destination")) == 0
}

test "a held card is let go by a second click, a draw or an undo" {
  tab = open_tab("/")
  shift(tab, "shell 4 on the coil", "Curlew")
  for button in ["shell 5 on Fulmar", "Draw", "Undo"] {
    tab.click("shell 5 on Fulmar")
    expect tab.count(css(".held")) == 1
    tab.click(button)
    expect tab.count(css(".held, .destination")) == 0 and lengths(tab) == "11 12 11 10 12 11"
  }
}

test "a fifth move is refused, and Undo gives the moves back" {
  tab = open_tab("/")
  for _ in 0..2 {
    shift(tab, "shell 5 on Fulmar", "Avocet")
    shift(tab, "shell 5 on Avocet", "Fulmar")
  }

  expect prompt_shown(tab) == "This hour's moves are used up. Undo, and try another way."
  tab.click("shell 4 on the coil")
  expect prompt_shown(tab) == "There are no moves left this hour." and tab.count(css(".held")) == 0
  tab.click("Undo")
  expect lengths(tab) == "16 12 7 10 12 6" and tab.is_visible("1 move left this hour")
  for _ in 0..3 { tab.click("Undo") }
  expect lengths(tab) == dealt_lengths and tab.is_disabled("Undo")
}

// Curlew ends in a run of five here, and Fulmar's bollard is bare.
test "each card lights just the ends that the rules allow it" {
  set_time_limit(2m)
  saved = save(:neap, "o6C - o6D - - A4D D1C F0E")
  position = json.decode<Voyage>(saved).game().tableau
  tab = open_tab("/")
  store_save(tab, saved)
  for pile in piles {
    for start, card in position.cards(pile) {
      grip = Grip { pile, start }
      tab.click(css("#card-{card.id}"))
      lifted = if position.can_lift(grip) { position.cards(pile).size - start } else { 0 }
      expect tab.count(css(".held")) == lifted
      for at, to in piles {
        is_lit = tab.is_visible("Put on {boat_names.get(at) else "the coil"}")
        expect is_lit == position.allows(Move { grip, to })
      }

      tab.press("escape")
    }
  }
}
