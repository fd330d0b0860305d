# Slack Water Patience

A patience game in which the columns are mooring ropes. Six boats hang from the quay on cards, and each card is drawn as long as its value. Every draw moves the tide by an hour. Pay out rope as the water falls, take it in as the water rises, and bring the fleet through two tides.

Click a bright card and then a lit end, or drag it there. **How to play** has the rules and the keys. There are three levels, numbered and daily deals, hints, and an Undo that goes back to the deal. The browser keeps your game and your wins.

    stet run --watch    # serves the page, and prints its address
    stet prove          # proves the claims
    stet test           # runs the tests, which need Node 22.15 and Chromium
    stet release        # writes the site to site/dist

It's written in Stet, whose pages are experimental. This one has been tried only in Chromium.

## The rules

- The pack has 48 cards: two each of 1 to 6 in four suits. Half are the stock. The rest make the six ropes, and the *coil* of spare rope on the quay.
- Two cards *match* if they have the same suit or number. In a *run*, each card matches the next.
- A move takes the coil's top card, or a run from the end of a rope, and puts it on a matching end of another rope or of the coil. An empty pile takes anything.
- You have four moves before each draw, or three on spring tides. A drawn card lands on the coil, and may be left there.
- After a draw, a rope that doesn't reach the water *snaps*. Rope beyond the water is slack, and neighbors with more than 10 fathoms of it between them *collide*. Either ends the game.
- You win by making all 24 draws safely.

The coil and the limit on moves are additions to SPEC.md. Without the coil, rope could never be taken in on a rising tide, and the limit makes it pay to read the tide table.

## What's proved

These hold for every shuffle and every sequence of steps.

- **Every card is in exactly one place:** a rope, the coil or the stock.
- **A rope's length is the sum of its cards.** No length is stored, so that's also how it's defined.
- **The harbor warning names every boat that would snap or collide at the next step,** and no other, each for the right reason. If you draw, just what it said happens.
- A draw that doesn't lose leaves every rope reaching the water, and no neighbors with over 10 fathoms of slack between them.
- A move never puts a card on one that it doesn't match. It keeps its run in order, leaves the other piles alone, and uses one of the hour's moves. A refused move changes nothing.
- A draw moves the tide on by one hour, and leaves the ropes as they were.

## What's only tested

- The pack's suits and values, the tide tables, that every move which the rules allow is accepted, and that the coil gives up only its top card.
- All that the page says and draws, including the warning's words. One test plays a whole game, and at each step works out the lengths and the warning from the cards on the screen.
- Clicks, drags, touch, keys, Undo, saving, two tabs at once, and the count of wins.
- The pilot, who gives the hints without looking at the stock. Its search isn't exhaustive, so it can miss a way out.

That **every deal can be won** is checked on each deal: the pilot plays the shuffle through, and one that it loses is passed over. That this search always ends is only tested.

## The code

It's all in site/src, with each file's tests and styles beside it.

| Part | Files |
|-|-|
| The rules | cards, fleet, tableau, tides, hazards, game |
| Other plain functions | pilot, voyage, logbook, layout, words |
| State and input | session, carrying, keys |
| The picture | harbor, sky, town, quay, forecast, boats, bunting, card_face, handles |
| Panels and dialogs | app, helm, warning, tide_chart, outcome, new_game, help |

A game is saved as its seed and its steps, so a change to the dealing or the tide tables changes saved games. A change to the pilot can change which shuffle a deal's number gives.

The page uses Stet's look, icons, dialog and shortcuts, and the `dragging` helper of extra/sortable. It leaves extra/sortable's lists, which move one row to any position, where this game moves a run to an end. It leaves extra/undo, since the saved steps already give an Undo that outlasts a reload, and toasts, since a hint has to stay up for as long as its card is held.
