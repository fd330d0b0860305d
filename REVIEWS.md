# Reviews

## 2027-01-08, at 943ec12

**No bug found.**

I drove the released page in Chromium, by mouse, touch and keys, and tried:

- 82 random deals across the three levels, opened by link, at 1280 by 800, 375 by 667 and 667 by 375. At each of 6,251 turns, a separate model checked the cards and lengths, and the warning, the counts or the ending. It agreed on each random move, and on which hours were dead ends. Go back landed on the hour that it named all 159 times, and hints won whenever they were followed from there. The slowest hint took 0.6 seconds.
- 24 good, odd and bad links, and links over a begun, lost, won and damaged game. Back and Forward between links, and two links in two tabs.
- Copy link, pasted back, on secure and insecure pages, and with the clipboard denied.
- Double clicks on Go back, Take back the draw and Draw, quick runs of Undo and Redo, drags to bollards and off the harbor, keys behind a dialog, and 16 odd deal numbers.
- Storage that's full or blocked, no worker, and Today's on both sides of the date line.

### For the owner to decide

I saw each of these. None breaks a rule in README.md, but each could cost a player something.

1. **On a tall phone, the stock is under Go back, so tapping it again can erase the game.** At 390 by 844, on spring deal 1, move Bittern's fish 1 to Curlew, and draw. Move Curlew's three cards to Avocet, move them back with the star 2, and draw twice. Tap the left end of Go back to hour 0, and tap there again just over half a second later. That draws, loses in hour 1, and drops all six steps that waited for Redo, with no warning. A quicker second tap is ignored.
2. **A link over a begun game asks first,** though the ticket says "nothing to choose". README.md puts your earlier rule first, that no such game is erased without a warning.
3. **The browser's own bookmark often misses the deal.** The link leaves the address bar on a win, just when a player knows that the deal was good, and a deal from New game never has one there. Such a bookmark opens whichever game is saved. Only Copy link gives the deal's address.
4. **Going back to a link does different things.** Open spring deal 42 by link, then middling deal 7, and press Back. If the browser kept the first page, it shows middling deal 7, and the link is gone from the history. If it loads the page afresh, the link opens. Then a game that was won meanwhile is dealt again unasked, and its steps are gone, though the win still counts.
5. **A save that can't be read gives neap deal 1, without a word.** I cut one short by hand. Its text stays in storage, where a player can't reach it.
6. **The notice for a bad link covers part of the game until it's dismissed.** At 375 by 667 it hides the hours' counts, and at 375 by 553 the prompt and the top edge of Draw.
7. **A tab on the release before Redo drops waiting steps,** as README.md says. One draw there dropped all three, though it was the next of them.

You've already accepted three limits, and they're as README.md gives them. A browser that was killed a second after a win lost the win and its last two draws. An edited seed gives other cards under the same number. A phone shows only the top seven cards of a long coil.

## 2027-01-08, at ef4ed7f

**One bug found, in the layout.** I found no wrong answer, and no new way to lose a saved game.

I looked where the review above didn't, on the released page in Chromium. The phones were emulated. I tried:

- 28 sizes of window, from 280 by 653 to 1366 by 625, at the deal and in a dead end. High contrast, forced dark mode, large type, and Today's in five locales.
- Enter held down on Draw, Start over and New game. Keys after the focused button has gone, and on other keyboards. A bad deal number followed by Today's or Same again.
- Two fingers dragging at once, turning the phone during a drag, and the right and middle buttons.
- A link's question left in the history, frozen or reloaded, and a search for the way back that was interrupted by leaving, freezing, or 25 quick Undos and Redos.
- The rules alone, on 6,000 spring deals, and on over 700 games played to make the searches slow. Every hint's moves were legal and cleared the warning. On the page, the slowest deal found took under a second, a hint 1.5 seconds, and Go back's offer 3.5.

### Bug

1. **A sideways phone that's 1000 pixels wide or more has to be scrolled to play.**
   - **Input:** open neap deal 1 at 1005 by 412, which is about the screen of a tall flip phone. Then move Avocet's shell 3 to Curlew, draw, move Bittern's star 2 to Avocet, and draw twice.
   - **Right answer:** README.md says that on a phone held sideways "the title, the sky and the town give way, so that the cards, the boats and the controls all show at once", and its limits give no width. At 999 by 412 they do, and Go back is in view too.
   - **What it did:** the title, the sky and the town stay, and the page is 560 pixels high. At the deal, five of the six lengths are cut off or below the screen. In the dead end, all six are, and so are Go back and the harbor warning. It's the same at 1000 by 412 and 1096 by 411. At 1005 by 330, which leaves room for the browser's bars, five ropes' ends are below the screen at the deal.

### For the owner to decide

I saw each of these too. The seven above are still open.

1. **One long rope makes every rope's cards hard to read on a phone.** At 667 by 375, on neap deal 2, move the coil's top card to Fulmar, the next to Curlew, and all of Fulmar to Curlew. That makes 28 fathoms, and the print shrinks from 14 pixels to 7.5. At 48 fathoms, the longest that I reached, it's 4, and can't be read. You asked that the cards stay readable, but such a rope can't outlast its hour, and Undo restores the size.
2. **A swipe to scroll that starts on a boat can make a move.** At 375 by 667, on neap deal 1, swipe from Dunlin's hull up to the quay, as if to reach New game. The page doesn't scroll, and the fish 4 goes to the coil. Undo takes that back, but any steps that waited for Redo are gone.
3. **A game can end with its placard out of view.** At 375 by 553, on neap deal 1, scroll down to read the warning, and press Draw anyway. The placard's words and the top half of its buttons are above the screen, and nothing in view says that the game is lost.
4. **Two display settings hide which cards are bright.** With Chromium's forced dark mode for sites, the cards that can be lifted turn black, and the buried ones stay pale, though the page says "Pick up a bright card". In high contrast, all the cards are one color, with hardly an edge between them.
5. **A sideways window that's 480 pixels high gets the upright layout.** At 853 by 480 and 853 by 533, as on a small tablet, Draw and the other controls are below the screen. At 853 by 479, everything fits.
