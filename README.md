# Slack Water Patience

A patience game in which the columns are mooring ropes. Six boats hang from the quay on cards, and each card is drawn as long as its value. Every draw moves the tide by an hour. Pay out rope as the water falls, take it in as the water rises, and bring the fleet through two tides.

Click a bright card and then a lit end, or drag it there. A bollard counts as its rope, and the rest of the quay to the right of the stock as the coil. A tap or a click on a boat picks up its rope's end card. A mouse can drag from there too, but a finger or a pen drags only from the card itself, so **a swipe that starts on a boat scrolls, and moves no card.** **How to play** has the rules and the keys. There are three levels, numbered and daily deals, hints, an Undo that goes back to the deal, and a Redo. The browser keeps your game and your wins. Tabs share the game, and one that has missed another's play catches up in place of your next move, draw, Undo, Redo, Go back, Start over or deal. A game that has steps, taken or waiting, and isn't won is never erased without a warning: Start over and a link to another deal ask first, and New game says that dealing ends it.

**Every window that's wider than it's high, from 568 by 320 up, shows all that play needs at once:** the stock, the coil, the whole ropes, the boats with their lengths, the moves left, Draw, Undo, Redo and Hint, and Go back when it's offered. In a small one, the title, the sky and the town give way. The controls are beside the harbor and stay put, while the placard, the row of hours, the notices and the other buttons scroll below them. On an upright phone under 750 pixels high, the sky and the town give way too, to make room for the row of hours and the notices. On any upright phone, the hour is shown beside the moves that are left, and the placard hangs over the sky and the quay.

**Whenever a step ends the game, the placard's heading and buttons come into view,** however the page was scrolled. The placard covers no nameplate.

In a browser's forced dark mode, and in high contrast, the cards and the lit ends keep their usual colors.

    stet run --watch    # serves the page, and prints its address
    stet prove          # proves the claims
    stet test           # runs the tests, which need Node 22.15 and Chromium
    stet test --scripts # also runs the script in test/, which needs Python 3.9
    stet release        # writes the site to site/dist

It's written in Stet, whose pages are experimental. This one has been tried only in Chromium.

## The rules

- The pack has 48 cards: two each of 1 to 6 in four suits. Half are the stock. The rest make the six ropes, and the *coil* of spare rope on the quay.
- Two cards *match* if they have the same suit or number. In a *run*, each card matches the next.
- A move takes the coil's top card, or a run from the end of a rope, and puts it on a matching end of another rope or of the coil. An empty pile takes anything.
- You have four moves before each draw, or three on spring tides. A drawn card lands on the coil, and may be left there.
- After a draw, a rope that doesn't reach the water *snaps*. Rope beyond the water is slack, and neighbors with more than 10 fathoms of it between them *collide*. Either ends the game.
- You win by making all 24 draws safely.

Without the coil, rope could never be taken in on a rising tide, and the limit on moves makes it pay to read the tide table.

## Looking ahead, and finding the way back

- Each coming hour in the tide table counts the boats that would snap or collide then, if the ropes stayed as they are. A boat counts once, and each hour is judged alone. A finished game has no counts.
- Choosing an hour, by a press or by the left and right arrows, shows it on the dashed line, the swings and the slack signs. Beyond +1, an *outlook* lists its hazards. The harbor warning, the red nameplates and the Draw button always speak of the next draw.
- The choice costs no move, and leaves held cards held. It returns to +1 when the hour changes, on any deal, and on a reload. Each tab has its own.
- An hour is a *dead end* if no legal moves from its start could clear the warning. The page says so for the whole of that hour, and so does Hint. Wasting moves doesn't make one.
- A dead end and a lost game offer **Go back to hour N**, the latest hour from whose start, as it was played, taking every hint wins. Only finding N, and dealing, use the stock's order.
- Steps that Undo, Take back the draw or Go back removed wait for **Redo**, which retakes one at a time, like any other step. Taking the next of them by hand keeps the rest. Any other step that's allowed drops them all, as do Start over and a deal.
- Waiting steps are part of the game. They're saved, tabs share them, and New game warns of them.
- **A second press on the spot where Go back or Take back the draw was takes no step, and drops none,** however late it comes. The layout keeps the stock, Draw and Redo a fingertip away from that spot, so no press on them has to be ignored. The second press may pick up a card, choose an hour, or land on a dead end's Go back.

## Links

- A deal's link is the page's address, ending in `?tides=spring&deal=42`. It holds nothing about how the deal was played.
- **Copy link** copies the link for the deal that's showing, at any time, and changes nothing in the game. If the browser won't copy, a dialog shows the link.
- Opening a link deals what its tides and number give in New game, with nothing to choose or type. It's then a game like any other.
- **A link asks first if it would erase a game** that has steps, taken or waiting, and isn't won. The request for links had no such question, but the rule that such a game is never erased without a warning comes first. If another tab changes the game before the answer, the question is withdrawn, and the page says that the link wasn't opened.
- A link to the deal that's being played carries on with that game, even a lost one. If it has been won, the link deals it afresh.
- A link stays in the address bar, where it can be bookmarked, until its deal is won or replaced. Then, or if it isn't opened, the address becomes the plain one. So a reload keeps the game.
- The tides are `neap`, `middling` or `spring`, in lower case, and the deal is a number from 1 to 99999999, in digits alone. They may come in either order, the first of a repeated one counts, and other parameters are ignored.
- If only one of the two is given, or either is wrong, the page opens as its plain address does, and says "That link doesn't name a deal."

## Limits

- A browser that's killed may lose its last minute of play, with any win in it.
- A save that can't be read gives neap deal 1, without a word.
- A save's seed is trusted, so a save that's edited by hand may not be winnable, or be the deal that its number names. If hints win from none of its hours, Go back isn't offered.
- Dead ends and the way back are sought in a worker. If none can be loaded, the page searches by itself, and pauses while it does.
- A tab that's still running the release before Redo drops any waiting steps when it saves.
- A tab that was asleep while another tab dealt or won still has its link in the address bar. Reloading it opens that link again, which asks first if a game would be lost.
- A sideways window that's smaller than 568 by 320 may have to be scrolled.
- All ropes are drawn to one scale, so a very long one shrinks the print on every rope's cards. On a phone it may be too small to read, until that rope is shortened.
- On a phone, only the top seven cards of a long coil can be read.

## What's proved

These hold for every shuffle and every sequence of steps. They're about the functions behind the page. **That the page gives those functions the game that's showing, and shows their answers, is only tested.** So are which function a button calls, and the browser's storage.

### Cards, ropes and the tide

- **Every card is in exactly one place:** a rope, the coil or the stock.
- **A rope's length is the sum of its cards.** No length is stored, so that's also how it's defined. The length that's foretold for a move is the one that it gives.
- **The harbor warning names every boat that would snap or collide at the next step,** and no other, each for the right reason, and says nothing twice. If you draw, just what it said happens.
- **An hour's outlook names just the boats that would snap or collide then if nothing moved,** each for the right reason, and its count is the number of those boats. The next hour's is the harbor warning. The margins, such as "1 short", are only tested.
- A move or a draw is accepted if the rules above allow it, and not otherwise. So only a run, or the coil's top card, can be lifted. A refused step changes nothing.
- A move never puts a card on one that it doesn't match. It keeps its run in order, leaves the other piles alone, and uses one of the hour's moves.
- A draw puts the stock's top card on the coil, moves the tide on by one hour, restores the moves, and leaves the ropes as they were.
- A draw that doesn't lose leaves every rope reaching the water, and no neighbors with over 10 fathoms of slack between them. A win takes 24 such draws, and no game is lost with the whole fleet safe.
- Boats that have collided are placed side by side at one depth, and no others are moved toward each other. Turning that into pixels is only tested.

### Undo, hints and the way back

- A game's position is its steps played from the deal, and Undo brings back the very position that the last one was taken in.
- **Redo brings back the very position that Undo left.** Undo and Go back lose no step, and each one that waits is legal in its turn. Taking the next of them keeps the rest, any other step drops them, and a refused one drops none.
- **The search calls an hour a dead end just when no legal moves from its start could clear the warning.** No move gets out of one.
- **Taking every hint wins from the hour that's found for Go back,** and from the start of no later hour that was played. Every deal's hour 0 qualifies.
- The search for a hint only gives up when no legal moves within the hour would clear the warning. That its moves do clear it is only tested.
- Hints can't peek at the stock's order: two games that look the same get the same hint, and the same word on a dead end.

### Keeping a game, and links

The aim is that no game that's begun and isn't won is erased without a warning. Only parts of that are proved. That there's no other way to erase a game is only tested, as are New game's warning and the words of each question.

- **Start over only erases the game after a yes.**
- **A link only deals after a yes, or after a check that there's nothing to lose.** The check passes only a game that's won, or has no steps taken or waiting. There's no question over such a game, or if the link is to the deal that's being played.
- A tab's change is only written if the saved game has the deal, the steps and the waiting steps that the tab expects. That it expects the game that it showed, checks before every change, and otherwise catches up, is only tested.
- Logging a win counts its deal once, keeps its fewest moves, and loses no other win.
- A link's tides and number are read correctly from their text. Only a level's name, with digits that are in range, names a deal.
- A link's deal has been through the check, below, that it can be won. **That it's the deal which the link names, with the same cards as in New game, is only tested,** as is the address that Copy link writes.
- Copy link never touches the saved game. That it also leaves held cards and the chosen hour alone is only tested.

### What the proofs assume

They take the cards' suits and values, the tide tables and each level's moves an hour as given. Taking a step in a position is proved never to panic, but nothing says that dealing, a hint or a search always finishes. The proofs about Start over, a link's dealing and Copy link rely on Stet's experimental model of a page.

## What's checked as it runs

That **every deal can be won** is checked on each deal: the pilot plays the shuffle through, and one that it loses is passed over. It's proved that a shuffle which passes starts out safe and has a way to win. That one is always found is only tested.

A save's steps, taken and waiting, are checked as it's read, and one that isn't allowed is dropped. It's proved that this leaves only legal steps, and drops none from a sound save.

## What's only tested

- The pack's suits and values, every hour of the tide tables, and each level's moves an hour.
- All that the page says and draws. In a position at each hour of each level, a test reads the cards off the screen, and works out the lengths, the warning, the counts, an outlook and the placard from them. Another has eight hazards at once, which is the most there can be, and another plays a whole game.
- Clicks, drags, touch, keys, the Undo, Redo and Go back buttons, when the chosen hour returns to +1, saving, two tabs at once, when a win is logged, and the counts of moves and wins that are shown.
- What Copy link copies and says, the notice for a bad link, and when a link leaves the address bar. A stand-in plays the browser that won't copy. By hand, Chromium showed the link when its clipboard was denied, and still copied it on a page that isn't secure.
- That a swipe from any part of a boat scrolls, takes no step and drops none, at four sizes. No test uses a pen.
- That cards which are put on a rope or its bollard join that rope, or stay where they were.
- That no button erases a game that has steps and isn't won without a warning, even by a double click or a second Enter.
- That a second press of Go back or Take back the draw takes no step and drops none, at seven fixed sizes and some drawn ones, with the page scrolled either way.
- That a sideways window needs no scrolling, through a whole game at two sizes, and in four positions at 15 fixed sizes and 15 drawn ones. That looking ahead needs none at 375 by 667, that the hour is in view at four upright sizes, and that a dead end and Go back need none at six sizes of phone.
- That a loss or a win brings the placard's heading and buttons into view, by button, stock or key, at nine fixed sizes and some drawn ones.
- That the cards and the lit ends look as usual in forced dark mode and in high contrast, each on a light and a dark device. A script reads them off pictures, from Chromium's emulation of those settings.
- That a draw doesn't wait for the search for a dead end, that Hint agrees with it, and that an answer is never shown for another game. The tests' workers are simulated. In Chromium, by hand, 30 lost games each got their notice within 0.4 seconds and their way back within one.
- That just the pairs of boats which the placard names are drawn touching, and that no nameplate is covered by another or by the placard, at four sizes of window.
- That a deal's number gives the cards that it always has, for 42 numbers on each level, and that a win saved on each level still replays.
- That a hint's moves are legal, and clear the warning. A hint gets you through the next draw, but once you've left the pilot's course, it may lead to a loss later.

## The code

It's all in site/src, with each file's tests and styles beside it.

| Part | Files |
|-|-|
| The rules | cards, fleet, tableau, tides, hazards, game |
| Other plain functions | pilot, way_out, way_back, voyage, logbook, link, layout, words |
| State and input | session, sharing, spyglass, lookout, carrying, keys |
| The picture | harbor, sky, town, quay, forecast, boats, bunting, card_face, handles |
| Panels and dialogs | app, helm, warning, dead_end, tide_chart, outcome, new_game, help |

A game is saved as its seed, its steps and any that wait, so a change to the dealing or the tide tables changes saved games. A change to the pilot can change which shuffle a deal's number gives. recorded.tests holds what the first release did, so that such a change fails a test. To give better hints, change `pilot.hint`, which dealing doesn't use. Hints must still win every deal, since Go back relies on that.

The page uses Stet's look, icons, dialog, toasts and shortcuts, and the `dragging` helper of extra/sortable. It leaves extra/sortable's lists, which move one row to any position, where this game moves a run to an end. It leaves extra/undo, since the saved steps already give an Undo and a Redo that outlast a reload. Toasts speak of links, but not of hints, since a hint has to stay up for as long as its card is held.
