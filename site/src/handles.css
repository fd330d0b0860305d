button {
  position: absolute;
  min-width: 0;
  min-height: 0;
  padding: 0;
  border: 0;
  border-radius: 6px;
  background: none;
  cursor: default;
  transition: none;
  -webkit-tap-highlight-color: transparent;
}

.loose:enabled {
  cursor: grab;
  touch-action: manipulation;
}

/* A one-fathom card is small for a finger, so its boat takes a tap too. */
.rope-end::after {
  content: "";
  position: absolute;
  inset: 100% 0 -48px;
}

/* A card can keep the focus after a draw has buried it. */
[tabindex="-1"] {
  outline: none;
}

.destination {
  z-index: 1;
  outline: none;
  cursor: pointer;
}

.mooring {
  z-index: 2;
  border-radius: 0;
}

.destination + .mooring {
  cursor: pointer;
}

.glow {
  position: absolute;
  border-radius: 6px;
  box-shadow: 0 0 0 3px var(--brass), 0 0 18px 4px #f0c56290;
}

.glow b {
  position: absolute;
  top: 100%;
  left: 50%;
  padding: 2px 6px;
  border-radius: 0 0 6px 6px;
  font-size: clamp(10px, 1.6vw, 13px);
  line-height: 1.3;
  white-space: nowrap;
  translate: -50%;

  /* Its print is cut out of a background, for the same reason as a card's number. */
  background: linear-gradient(var(--night), var(--night)), var(--brass);
  -webkit-background-clip: text, border-box;
  background-clip: text, border-box;
  -webkit-text-fill-color: transparent;
}

.faint:not(:hover, :focus-visible, :has(+ .mooring:hover)) .glow {
  opacity: 0.2;
}

.destination:is(:hover, :focus-visible, :has(+ .mooring:hover)) .glow {
  box-shadow: 0 0 0 4px #fff, 0 0 24px 8px var(--brass);
}

.stock {
  display: grid;
  place-content: center;
  justify-items: center;
  gap: 2px;
  border: 3px solid var(--paper);
  background:
    radial-gradient(closest-side, #173f56 65%, transparent),
    radial-gradient(circle at 50% 0, transparent 4px, #6fb3bd 5px, transparent 6px) 0 0 / 10px 8px,
    #173f56;
  box-shadow: -2px 2px 0 #b9b29f, -4px 4px 0 #857f70, -3px 5px 6px #0008;
  color: var(--paper);
  font: 700 19px / 1 var(--font-heading);
}

.stock.low {
  gap: 0;
  font-size: 15px;
}

.stock:enabled {
  cursor: pointer;
}

.spent {
  border: 2px dashed var(--hemp);
  background: none;
  box-shadow: none;
}

@media (hover: hover) {
  .loose:enabled:hover { background: #f0c56228; }
  .stock:enabled:hover { filter: brightness(1.2); }
}
