# Reviews

## 2027-01-08, at 943ec12

**No bug found.**

I drove the released page in Chromium, by mouse, touch and keys, and tried:

- 82 random deals across the three levels, opened by link, at 1280 by 800, 375 by 667 and 667 by 375. At each of 6,251 turns, a separate model checked the cards and lengths, and the warning, the counts or the ending. It agreed on each random move, and on which hours were dead ends. Go back landed on the hour that it named all 159 times, and hints won whenever they were followed from there. The slowest hint took 0.6 seconds.
- 24 good, odd and bad links, and links over a begun, lost, won and damaged game. Back and Forward between links, and two links in two tabs.
- Copy link, pasted back, on secure and insecure pages, and with the clipboard denied.
- Double clicks on Go back, Take back the draw and Draw, quick runs of Undo and Redo, drags to bollards and off the harbor, keys behind a dialog, and 16 odd deal numbers.
- Storage that's full or blocked, no worker, and Today's on both sides of the date line.

### For the owner to decide

I saw each of these. None breaks a rule in README.md, but each could cost a player something.

1. **On a tall phone, the stock is under Go back, so tapping it again can erase the game.** At 390 by 844, on spring deal 1, move Bittern's fish 1 to Curlew, and draw. Move Curlew's three cards to Avocet, move them back with the star 2, and draw twice. Tap the left end of Go back to hour 0, and tap there again just over half a second later. That draws, loses in hour 1, and drops all six steps that waited for Redo, with no warning. A quicker second tap is ignored.
2. **A link over a begun game asks first,** though the ticket says "nothing to choose". README.md puts your earlier rule first, that no such game is erased without a warning.
3. **The browser's own bookmark often misses the deal.** The link leaves the address bar on a win, just when a player knows that the deal was good, and a deal from New game never has one there. Such a bookmark opens whichever game is saved. Only Copy link gives the deal's address.
4. **Going back to a link does different things.** Open spring deal 42 by link, then middling deal 7, and press Back. If the browser kept the first page, it shows middling deal 7, and the link is gone from the history. If it loads the page afresh, the link opens. Then a game that was won meanwhile is dealt again unasked, and its steps are gone, though the win still counts.
5. **A save that can't be read gives neap deal 1, without a word.** I cut one short by hand. Its text stays in storage, where a player can't reach it.
6. **The notice for a bad link covers part of the game until it's dismissed.** At 375 by 667 it hides the hours' counts, and at 375 by 553 the prompt and the top edge of Draw.
7. **A tab on the release before Redo drops waiting steps,** as README.md says. One draw there dropped all three, though it was the next of them.

You've already accepted three limits, and they're as README.md gives them. A browser that was killed a second after a win lost the win and its last two draws. An edited seed gives other cards under the same number. A phone shows only the top seven cards of a long coil.
