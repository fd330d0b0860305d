# Slack Water Patience

This is a quiet solo card game for someone who has worn out ordinary patience. Six boats hang from a quay on ropes made of cards, and every draw moves the tide by an hour. You pay out rope as the water falls and take it in as the water rises, to bring the fleet through two tides.

## Run it, and play an hour

The game is a web page written in Stet. Run this in the project's folder, with Node 22.15 or later installed, and open the address that it prints.

    stet run --watch

1. A first visit shows deal 1 on neap tides. The harbor warning says "Curlew will snap 1 short", because Curlew's rope is 7 fathoms long and the water is about to fall to 8.
2. Click the shell 4 on the coil, which is the pile beside the stock. The ends that it matches light up.
3. Click Curlew's lit end. Curlew is now 11, the warning has gone, and 3 moves are left.
4. Press **Draw**. It's hour 1 of 24, and you have 4 moves again.

If you're unsure what to do next, **Hint** picks up the cards to move and shows where they go. **How to play** explains the picture and lists the keys.

## The rules

- The pack has 48 cards, with two each of 1 to 6 in four suits. Half are the stock. The rest make the six ropes and the *coil* of spare rope.
- A rope's length is the sum of its cards, and each card is drawn as long as its value.
- Two cards *match* if they have the same suit or number. In a *run*, each card matches the next.
- A move takes the coil's top card, or a run from the end of a rope, and puts it on a matching end of another rope or of the coil. An empty pile takes anything.
- The three levels are neap, middling and spring tides. You have four moves before each draw, or three on spring tides. A drawn card lands on the coil, and may be left there.
- After a draw, a rope that doesn't reach the water *snaps*. Rope beyond the water is slack, and neighbors with more than 10 fathoms of it between them *collide*. Either loses the game, and the harbor warning names each boat that the next draw would harm.
- You win by making all 24 draws safely. **New game** offers numbered and daily deals, and every deal can be won.

### Looking ahead

- Each coming hour in the tide table counts the boats that would snap or collide then, if the ropes stayed as they are. A boat counts once, and each hour is judged alone. A finished game has no counts.
- Choosing an hour, by a press or the left and right arrows, shows it on the dashed line, the swings and the slack signs. Beyond +1, an *outlook* lists its hazards. The harbor warning, the red nameplates and Draw always speak of the next draw.
- The choice costs no move, and leaves held cards held. Each tab has its own, which returns to +1 when the hour changes, on any deal, and on a reload.

### Going back

- **Undo** takes back one step at a time, as far as the deal.
- An hour is a *dead end* if no legal moves from its start could clear the warning, so wasting moves doesn't make one. The page says so for the whole of that hour, and so does Hint.
- A dead end and a lost game offer **Go back** to the latest hour from whose start, as it was played, taking every hint wins. Only finding that hour, and dealing, use the stock's order.
- Steps that Undo, Take back the draw or Go back removed wait for **Redo**, which retakes one at a time, like any other step. Taking the next of them by hand keeps the rest. Any other step that's allowed drops them all, as do Start over and a deal.

### Keeping a game

- The browser keeps your wins and your game, with its waiting steps, and tabs share them. A tab that has missed another's play catches up in place of your next change to the game.
- A game that has steps, taken or waiting, and isn't won is never erased without a warning. Start over and a link to another deal ask first, and New game says that dealing ends it.

### Links

- A deal's link is the page's address with an ending such as `?tides=spring&deal=42`, and holds none of your play. **Copy link** copies it at any time, and changes nothing in the game. If the browser won't copy, a dialog shows the link.
- Opening a link deals what its tides and number give in New game, as a game like any other. A link to the deal that's being played carries on with that game, even a lost one, but deals a won one afresh.
- If another tab changes the game while a link is asking, the question is withdrawn, and the page says that the link wasn't opened.
- A link stays in the address bar, to be bookmarked, until its deal is won or replaced. Then, or if it isn't opened, the address becomes the plain one. So a reload keeps the game.
- The tides are `neap`, `middling` or `spring`, in lower case, and the deal is from 1 to 99999999, in digits alone. They may come in either order, the first of a repeated one counts, and other parameters are ignored. If only one is given, or either is wrong, the page opens as usual and says "That link doesn't name a deal."

### Presses and drags

- To move a bright card, click it and then a lit end, or drag it there. A bollard counts as its rope, and the rest of the quay to the right of the stock counts as the coil.
- A tap or a click on a boat picks up its rope's end card, and a mouse can drag from there. A finger or a pen drags only from the card itself, so a swipe from a boat scrolls, and moves no card.
- A second press where Go back or Take back the draw was takes no step and drops none, however late it comes, because the stock, Draw and Redo are kept a fingertip away. It may pick up a card, choose an hour, or land on a dead end's Go back.

### Screens

- Every window that's wider than it's high, from 568 by 320 up, shows the stock, the coil, the whole ropes, the boats with their lengths, the moves left, Draw, Undo, Redo, Hint and any Go back at once. The controls stay put beside the harbor, and the rest of their panel scrolls below them. In a small window, the title, the sky and the town give way.
- On an upright phone, the hour is shown beside the moves that are left. Under 750 pixels high, the sky and the town give way to the row of hours and the notices.
- When a step ends the game, a placard says how, and its heading and buttons come into view. It covers no nameplate. On an upright phone, it hangs over the sky and the quay.
- The cards and the lit ends keep their usual colors in forced dark mode and in high contrast.

## Limits

- Stet's pages are experimental, and this one has been tried only in Chromium.
- A browser that's killed may lose its last minute of play, with any win in it.
- A save that can't be read gives neap deal 1, without a word.
- A save's seed is trusted, so one that's edited by hand may not be winnable, or be the deal that its number names. If hints win from none of its hours, Go back isn't offered.
- Once you've left the hints' course, a hint gets you through the next draw, but may lead to a loss later.
- If no worker can be loaded, the page pauses while it looks for a dead end or the way back.
- A tab that's still running the release before Redo drops any waiting steps when it saves.
- The browser's Back may reopen a link. So may reloading a tab that slept while another dealt or won. A game that has been won meanwhile is then replaced unasked, though its win still counts.
- A bad link's notice may cover part of the game until it's dismissed.
- A sideways window that's smaller than 568 by 320 may have to be scrolled.
- All ropes share one scale, so a very long one can make the cards too small to read on a phone. A phone also shows only the top seven cards of a long coil legibly.
- In forced dark mode on a light device, the chosen hour's figures are white on brass.

## What's proved

These statements hold for every shuffle and every sequence of steps. They're about the functions behind the page. **It's only tested that the page calls the right ones, gives them the game that's showing, and shows their answers.**

- **Every card is in exactly one place.** A rope's length is defined as the sum of its cards, and the length that's foretold for a move is the one that it gives.
- **A step is accepted just when the rules allow it,** and a refused one changes nothing. A move keeps its run in order, leaves the other piles alone, and uses one of the hour's moves. A draw puts the stock's top card on the coil, moves the tide one hour, restores the moves, and leaves the ropes alone.
- **The harbor warning and each outlook name just the boats that would snap or collide,** each for the right reason and with nothing said twice. An hour's count is the number of those boats. If you draw, just what the warning said happens.
- **A game goes on, or is won, only if each draw leaves the fleet safe.** A win takes 24 draws, and no game is lost with the whole fleet safe.
- Boats that have collided are placed side by side at one depth, and no others are moved toward each other.
- **Undo brings back the very position that a step was taken in, and Redo the one that Undo left.** A position is always its steps played from the deal. Undo and Go back lose no step, each waiting step is legal in its turn, and waiting steps are kept or dropped by the next step as the rules say.
- **The search calls an hour a dead end just when it is one,** and no move gets out of it.
- **Taking every hint wins from the hour that's found for Go back,** and from the start of no later hour that was played. Every deal's hour 0 qualifies.
- The search for a hint gives up only when no legal moves within the hour would clear the warning. Two games that look the same get the same hint, and the same word on a dead end.
- **Start over erases a game only after a yes.** A link deals only after a yes, or after a check that passes just a game that's won, or has no steps taken or waiting. That check asks nothing over such a game, or for the deal that's being played.
- A tab's change is written only if the saved game has the deal, the steps and the waiting steps that the tab expects.
- Logging a win counts its deal once, keeps its fewest moves, and loses no other win.
- A link's tides and number are read correctly from their text, and only a level's name with digits that are in range names a deal. Copy link never touches the saved game.

Two rules are checked as the game runs. **Every deal is checked to be winnable,** including a link's: a built-in player, the *pilot*, plays the shuffle through, and one that it loses is passed over. It's proved that a shuffle which passes starts out safe and has a way to win. A save's steps are checked as it's read, and any that isn't allowed is dropped. It's proved that this leaves only legal steps, and drops none from a sound save.

The proofs take the cards, the tide tables and each level's moves an hour as given. Taking a step is proved never to panic, but nothing says that dealing, a hint or a search always finishes. The proofs about Start over, a link's dealing and Copy link rely on Stet's experimental model of a page.

## What's only tested

- Tests check the pack, the tide tables and each level's moves an hour. They check that dealing finds a shuffle, that 42 numbers on each level give the cards that they always have, and that old saves still replay.
- They check that a hint's moves are legal and clear the warning, that Hint agrees about a dead end, that a draw doesn't wait for that search, and that its answer is never shown for another game. Their workers are simulated.
- They read back what the page says and draws, with margins such as "1 short" and the boats that are drawn touching. At each hour of each level, one works out the lengths, the warning, the counts, an outlook and the placard from the cards on the screen. Another plays a whole game.
- They try the buttons and keys, the chosen hour, saving, and when a win is logged. They check that a tab expects the game that it showed, and otherwise catches up.
- They check each warning's words, New game's warning, and that no other button erases a game, even by a double click or a second Enter.
- They check that a link gives the cards that New game gives for its tides and number, and when it leaves the address bar. They also check the notice for a bad link, and all else that Copy link does. A stand-in plays the browser that won't copy.
- They try the rules under "Presses and drags" and "Screens" at fixed and random sizes, in Chromium's emulation of phones and display settings. No test uses a pen. They also check that looking ahead, a dead end and Go back need no scrolling at 375 by 667.

## Working on the code

    stet prove          # proves the claims
    stet test           # runs the tests, which need Chromium
    stet test --scripts # also runs the script in test/, which needs Python 3.9
    stet release        # writes the site to site/dist

The code is in site/src, with each file's tests and styles beside it. site/layouts.css describes the desk, upright and sideways layouts, and has every style that depends on one. The page tests share helpers.tests.

| Part | Files |
|-|-|
| The rules | cards, fleet, tableau, tides, hazards, game |
| Other plain functions | pilot, way_out, way_back, voyage, logbook, link, layout, words |
| What's saved | session, wins |
| Other state, and input | hand, prompt, hints, start_over, sharing, spyglass, lookout, carrying, keys |
| The picture | harbor, sky, town, quay, forecast, boats, bunting, card_face, handles |
| Panels and dialogs | app, office, helm, warning, dead_end, go_back, tide_chart, outcome, new_game, help |

A game is saved as its seed and its steps, so a change to the dealing or the tide tables changes saved games. A change to the pilot can change which shuffle a deal's number gives. recorded.tests holds what the first release did, so that such a change fails a test. To give better hints, change `pilot.hint`, which dealing doesn't use. Hints must still win every deal, since Go back relies on that.

The spec functions, the tests' own models and recorded.tests repeat the code on purpose, so keep them apart from the code that they check.

The page uses Stet's look, icons, dialog, toasts and shortcuts, and the `dragging` helper of extra/sortable. It leaves extra/sortable's lists, which move one row to any position, where this game moves a run to an end. It leaves extra/undo, since the saved steps already give an Undo and a Redo that outlast a reload. Hints aren't toasts, since a hint has to stay up for as long as its card is held.
