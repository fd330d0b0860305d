section {
  position: absolute;
  grid-area: harbor;
  inset: 3% 0 auto;
  z-index: 3;
  display: grid;
  gap: 8px;
  width: min(470px, 100% - 24px);
  margin: 0 auto;
  padding: clamp(12px, 2.4vh, 22px) 20px;
  border-radius: 12px;
  outline: 1px solid #b39a62;
  outline-offset: -6px;
  background: var(--paper);
  box-shadow: 0 10px 30px #0007;
  color: var(--night);
  text-align: center;
  animation: lower 700ms ease-out;
}

@keyframes lower {
  from { opacity: 0; }
}

h2 { font-size: clamp(22px, 4vw, 30px); }
.lost h2 { color: #a93325; }

div { display: flex; justify-content: center; gap: 8px; margin-top: 4px; }

/* On a narrow screen, a long list of mishaps mustn't push it down over the nameplates. */
@media (width < 640px) {
  .lost { top: 2px; gap: 0; padding: 7px 10px 10px; }
  .lost h2 { font-size: 18px; }
  .lost p, .lost :global(button) { font-size: 13px; line-height: 1.25; }
  .lost div { gap: 4px; }
  .lost :global(button) { flex: 0 1 auto; min-width: min-content; padding: 0 6px; line-height: 1.05; white-space: normal; text-wrap: balance; }
}

/* On a phone that's held sideways it would hide the boats, so it takes the warning's place. */
@media (height < 480px) and (520px <= width < 1000px) {
  section { position: static; z-index: auto; gap: 2px; width: auto; margin: 0; padding: 10px; }
  h2 { font-size: 18px; }
  p, section :global(button) { font-size: 13px; line-height: 1.25; }
  div { flex-wrap: wrap; gap: 4px; }

  /* A long list of mishaps mustn't push the buttons out of view. */
  .lost p { order: 1; margin-top: 4px; }
  section :global(button) { padding-inline: 6px; }
}
