section { display: grid; gap: 6px; }
header { display: flex; align-items: baseline; justify-content: space-between; }
h2 { font-size: 19px; }
header span, p, small { color: var(--mist); font-size: 13px; }

svg { width: 100%; }
.sea { fill: #1d5665; }
polyline { fill: none; stroke-width: 2; stroke-linejoin: round; }
.ahead { stroke: #7fc4c9; }
.past { stroke: var(--brass); }
circle { fill: var(--brass); stroke: var(--night); stroke-width: 2; }
text { fill: var(--mist); font-size: 11px; text-anchor: middle; }

ol { display: grid; grid-template-columns: repeat(7, 1fr); gap: 3px; margin: 0; padding: 0; }
li { display: grid; justify-items: center; margin: 0; padding: 3px; border-radius: 6px; background: #ffffff0d; }
.next { background: var(--brass); color: var(--night); }
.next small { color: inherit; }

.count { display: flex; align-items: center; gap: 2px; padding: 0 3px; border-radius: 7px; background: #b5382a; color: var(--paper); font-size: 12px; line-height: 14px; }
.count :global(svg) { width: 10px; height: 10px; }
.count.clear { background: var(--night); color: var(--calm); }

/* On a phone the figures come first, so that they're nearer the cards. */
@media (width < 860px), (height < 480px) and (520px <= width < 1000px) {
  ol { order: -2; }
  p { order: -1; }
  svg { max-height: 130px; }
}
