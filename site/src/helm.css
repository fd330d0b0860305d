/* These stay put while the rest of the office scrolls, with a fingertip's room below the buttons.
   So a second press of Go back, which is further down, can't land on Draw or Redo. */
section {
  position: sticky;
  top: 0;
  z-index: 1;
  display: grid;
  order: -1;
  gap: 8px;
  margin-bottom: -14px;
  padding-block: 4px 16px;
  background: var(--night);
  font-size: 14px;
}

#moves-left {
  display: flex;
  align-items: center;
  gap: 6px;
}

#moves-left strong {
  flex: 1;
}

#hour {
  display: none;
  color: var(--brass);
}

.token {
  width: 16px;
  height: 16px;
  border: 2px solid var(--brass);
  border-radius: 50%;
  background: var(--brass);
  transition: var(--glide);
}

.used {
  border-color: #4a616b;
  background: transparent;
}

/* It keeps its height, so that the buttons stay where they are. */
#prompt {
  min-height: 2lh;
  color: var(--mist);
}

.buttons {
  display: flex;
  gap: 6px;
}

button {
  gap: 4px;
  height: 42px;
  padding-inline: 6px;
}

/* Where four buttons are a squeeze, "Draw anyway" takes two lines. */
.draw {
  flex: 1;
  min-width: 0;
  padding: 0 2px;
  line-height: 1.1;
  white-space: normal;
  font-weight: 700;
}

.risky {
  border-color: var(--alarm);
  color: var(--alarm);
}

/* On an upright phone, these scroll with the page. The tide table's heading is out of view, so the
   hour is here too. */
@media (width < 860px) and (orientation: portrait), (width < 520px) {
  section { position: static; margin: 0; padding: 0; }
  #hour { display: block; }
  #moves-left strong { text-align: end; }
}

@media (width < 640px) {
  section { gap: 2px; font-size: 13px; line-height: 1.25; }
  .token { width: 12px; height: 12px; }
}

/* On a phone that's held sideways, there's no room to spare, so the prompt goes below the buttons. */
@media (520px <= width < 860px) and (orientation: landscape), (width >= 860px) and (height < 560px) {
  section { gap: 2px; margin: 0; padding: 0; font-size: 13px; line-height: 1.25; }
  #prompt { order: 1; min-height: 3lh; }
  .token { width: 10px; height: 10px; }
  #moves-left, .buttons { gap: 4px; }
  button { padding-inline: 2px; font-size: 13px; }
  button:not(.draw) { min-width: 20%; }
  button :global(svg) { display: none; }
}
