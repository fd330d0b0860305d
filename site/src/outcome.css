/* Beside the harbor, it takes the warning's place, and hides nothing. */
section {
  display: grid;
  gap: 8px;
  padding: 16px;
  border-radius: 12px;
  outline: 1px solid #b39a62;
  outline-offset: -6px;
  background: var(--paper);
  box-shadow: 0 10px 30px #0007;
  color: var(--night);
  text-align: center;
  animation: lower 700ms ease-out;
}

@keyframes lower {
  from { opacity: 0; }
}

h2 { font-size: 26px; }
.lost h2 { color: #a93325; }

/* A long list of mishaps mustn't push the buttons out of view. */
.lost p { order: 1; margin-top: 4px; }

div { display: flex; flex-wrap: wrap; justify-content: center; gap: 8px; margin-top: 4px; scroll-margin: 2px; }

/* On an upright phone, it hangs over the sky and the quay. */
@media (width < 860px) and (orientation: portrait), (width < 520px) {
  section {
    position: absolute;
    grid-area: harbor;
    inset: 3% 0 auto;
    z-index: 3;
    width: min(470px, 100% - 24px);
    margin: 0 auto;
    padding: clamp(12px, 2.4vh, 22px) 20px;
  }

  h2 { font-size: clamp(22px, 4vw, 30px); }
  div { flex-wrap: nowrap; }

  /* Here it reaches over the stock, and a second press of a button mustn't draw. So the heading
     takes that corner, and keeps the buttons over a fingertip from the stock. The print is small,
     so that a long list of mishaps doesn't push it down over the nameplates. */
  @media (width < 740px) {
    .lost { top: 2px; grid-template-columns: 84px minmax(0, 1fr); gap: 0; align-items: center; padding: 9px 10px; }
    .lost h2 { font-size: 16px; line-height: 1.1; }
    .lost p { grid-column: 1 / -1; }
    .lost p, .lost :global(button) { font-size: 13px; line-height: 1.25; }
    .lost div { gap: 4px; margin: 0; }
    .lost :global(button) { flex: auto; min-width: min-content; padding: 0 4px; line-height: 1.05; white-space: normal; text-wrap: balance; }
  }
}

@media (520px <= width < 860px) and (orientation: landscape), (width >= 860px) and (height < 560px) {
  section { gap: 2px; padding: 10px; }
  h2 { font-size: 18px; }
  p, section :global(button) { font-size: 13px; line-height: 1.25; }
  div { gap: 4px; }
  section :global(button) { padding-inline: 6px; }

  /* A touch screen's buttons are too tall for three rows. */
  .lost :global(.go-back) { width: 100%; }
  .lost button { flex: 1 1 min-content; line-height: 1.05; white-space: normal; text-wrap: balance; }
}
