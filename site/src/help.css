.help[open] { display: grid; gap: 16px; width: min(680px, 100vw - 24px); max-width: none; }
.help > * { margin: 0; }
.help > p { color: inherit; }

h2 { outline: none; font-size: 26px; }
h3 { color: var(--brass); font: 600 18px var(--font-heading); }

.rules {
  display: grid;
  grid-template-columns: repeat(auto-fit, minmax(230px, 1fr));
  gap: 16px 28px;
}

.keys { display: block; columns: 150px; column-gap: 28px; }
.keys > :global(*) { break-inside: avoid; }

.rules p { margin-top: 2px; font-size: 14px; }
