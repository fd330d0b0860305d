/* The page's three layouts. Every query on the window's size is here, and a part's own sheet has
   the look that they all start from. Each window has just one layout.

   Layout    Window                                       The office, which has the controls
   Desk      At least 860 wide and 560 high               is beside the harbor, and scrolls alone.
   Upright   Under 520 wide, or under 860 and no wider    is below the harbor, and the page scrolls.
             than it's high
   Sideways  Any other                                    is beside the harbor, and scrolls alone.

   A desk gets the first section below. The other two add "Small windows" to that, and then their
   own section. "Narrow windows" goes by width alone.

   layout.stet draws the harbor to suit the size that it's given here. Under 640 pixels wide it's
   compact, and under 480 high it's low, and has no sky or town. So a desk always has a sky, and a
   sideways window has one from 480 high. app.tests tries both sides of these sizes, so change its
   lists with them.

   This sheet isn't scoped, and it comes before the parts' own. So a rule starts from an id or from
   `main`, which keeps it to its part and makes it outrank theirs. */

/* Desk */

main {
  grid-template: "harbor header" auto "harbor office" minmax(0, 1fr) / minmax(0, 1fr) 340px;
  height: 100dvh;
}

#office {
  gap: 14px;
  padding: 0 20px 20px;

  /* This is the controls' height, so that what's scrolled into view doesn't stop behind them. */
  scroll-padding-top: 140px;
}

/* The controls stay put while the rest of the office scrolls, with a fingertip's room below the
   buttons. So a second press of Go back, which is further down, can't land on Draw or Redo. That
   room is padding, which hides what scrolls under it, and the margin cancels the office's gap. */
#helm {
  position: sticky;
  top: 0;
  margin-bottom: -14px;
  padding-block: 4px 16px;
}

/* Toasts keep clear of the buttons at the office's foot. */
main .toasts { --toasts-inset: auto auto 12px 12px; }

/* A low desk has no room for the premise. */
@media (height < 720px) {
  main .premise { display: none; }
}

/* Small windows, which are the upright and the sideways ones together */

@media (width < 860px), (height < 560px) {
  main > header { margin: 0; border: 0; }
  main .premise { display: none; }
  #helm { margin: 0; padding: 0; }

  /* Only the tide table's figures come first, so that they're nearer the cards. */
  #tide-table > :is(header, p) { order: 1; margin: 0; }
  #tide-table > svg { max-height: 130px; }
  #hours .hour { min-height: 46px; padding: 2px 0; font-size: 14px; line-height: 1; }
  #hours small { font-size: 12px; }
  #hours .count { margin-top: 2px; padding: 0 2px; gap: 1px; }

  #dead-end { gap: 4px; padding: 6px 10px; }
  #dead-end h2 { gap: 6px; font-size: 16px; }
  #office .go-back { width: 10em; font-size: 13px; }

  /* The hazards come before the water's depth, since a notice's end may be out of view. */
  #warning, #outlook { gap: 1px; padding: 4px 7px; font-size: 13px; line-height: 1.25; }
  :is(#warning, #outlook) h2 { gap: 4px; font-size: 15px; }
  :is(#warning, #outlook) p { order: 1; }
}

/* Upright */

@media (width < 860px) and (orientation: portrait), (width < 520px) {
  /* The harbor has the height that the header and the top of the office leave. 490 is just over
     the 480 of `Layout.is_low`, so it keeps its sky. */
  main {
    grid-template:
      "header" auto
      "harbor" clamp(490px, 100svh - 346px, 900px)
      "office" auto / minmax(0, 1fr);
    height: auto;
  }

  main > header {
    display: flex;
    flex-wrap: wrap;
    align-items: baseline;
    justify-content: space-between;
    padding: 8px 12px;
  }

  main h1 { font-size: 19px; }

  /* office.stet sets this height after Go back. */
  #office { gap: 10px; min-height: var(--kept-height); padding: 10px 12px 16px; }

  /* Toasts go just above the buttons at the page's foot. */
  main .toasts { --toasts-inset: auto 12px 60px auto; }

  /* The controls scroll with the page. The tide table's heading is out of view, so the hour is
     beside the moves too. */
  #helm { position: static; }
  #helm #hour { display: block; }
  #helm #moves-left strong { text-align: end; }

  /* The placard hangs over the sky and the quay. */
  #outcome {
    position: absolute;
    grid-area: harbor;
    inset: 3% 0 auto;
    z-index: 3;
    width: min(470px, 100% - 24px);
    margin: 0 auto;
    padding: clamp(12px, 2.4vh, 22px) 20px;
  }

  #outcome h2 { font-size: clamp(22px, 4vw, 30px); }
  #what-next { flex-wrap: nowrap; }

  /* At this width it reaches over the stock, and a second press of a button mustn't draw. So the
     heading takes that corner, and keeps the buttons over a fingertip from the stock. The print is
     small, so that a long list of mishaps doesn't push it down over the nameplates. */
  @media (width < 740px) {
    #outcome.lost {
      top: 2px;
      grid-template-columns: 84px minmax(0, 1fr);
      gap: 0;
      align-items: center;
      padding: 9px 10px;
    }

    #outcome.lost h2 { font-size: 16px; line-height: 1.1; }
    #outcome.lost p { grid-column: 1 / -1; font-size: 13px; line-height: 1.25; }
    .lost #what-next { gap: 4px; margin: 0; }

    #outcome.lost button {
      flex: auto;
      min-width: min-content;
      padding: 0 4px;
      font-size: 13px;
      line-height: 1.05;
      white-space: normal;
      text-wrap: balance;
    }
  }

  /* A phone packs the controls, the row of hours and the notices closely, to keep them in view.
     The warning and the outlook share a row. */
  @media (width < 640px) {
    main { grid-template-rows: auto clamp(490px, 100svh - 260px, 900px) auto; }
    main > header { padding-block: 1px; }
    main h1 { font-size: 17px; }
    #office { gap: 5px; padding-top: 4px; }
    #office .notices { grid-template-columns: repeat(2, minmax(0, 1fr)); }
    #warning:last-child { grid-column: 1 / -1; }
    #helm { gap: 2px; font-size: 13px; line-height: 1.25; }
    #helm .token { width: 12px; height: 12px; }

    /* Under 750, which is 490 and 260, there's no room for the sky. 470 is just under the 480 of
       `Layout.is_low`, so it gives way. */
    @media (height < 750px) {
      main { grid-template-rows: auto clamp(407px, 100svh - 260px, 470px) auto; }
    }
  }
}

/* Sideways */

@media (520px <= width < 860px) and (orientation: landscape), (width >= 860px) and (height < 560px) {
  main { grid-template-columns: minmax(0, 1fr) clamp(210px, 35%, 300px); }
  main > header { padding: 4px 8px 0; }
  main h1 { display: none; }

  /* The controls are 130 pixels high here when the prompt takes four lines. */
  #office { gap: 6px; padding: 0 8px 8px; scroll-padding-top: 130px; }

  /* There's no room to spare, so the prompt goes below the buttons, and is the fingertip's room. */
  #helm { gap: 2px; font-size: 13px; line-height: 1.25; }
  #helm #prompt { order: 1; min-height: 3lh; }
  #helm .token { width: 10px; height: 10px; }
  #helm :is(#moves-left, .buttons) { gap: 4px; }
  #helm button { padding-inline: 2px; font-size: 13px; }
  #helm button:not(.draw) { min-width: 20%; }
  #helm svg { display: none; }

  #outcome { gap: 2px; padding: 10px; }
  #outcome h2 { font-size: 18px; }
  #outcome :is(p, button) { font-size: 13px; line-height: 1.25; }
  #outcome button:not(.go-back) { padding-inline: 6px; }
  #what-next { gap: 4px; }

  /* A touch screen's buttons are too tall for three rows. */
  #outcome.lost .go-back { width: 100%; }

  #outcome.lost button:not(.go-back) {
    flex: 1 1 min-content;
    line-height: 1.05;
    white-space: normal;
    text-wrap: balance;
  }
}

/* Narrow windows, either way up */

@media (width < 640px) {
  #office .notices { gap: 5px; }
  #warning:not(:last-child), #outlook { font-size: 12px; }
  :is(#warning, #outlook) li { gap: 4px; }
}
