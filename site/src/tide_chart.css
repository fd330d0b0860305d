/* The row of hours comes before the notices, so that it stays put as they come and go. The curve
   comes after them. */
section { display: contents; }
header { display: flex; align-items: baseline; justify-content: space-between; margin-bottom: -8px; }
h2 { font-size: 19px; }
header span, p, small { color: var(--mist); font-size: 13px; }
p { margin-top: -8px; }

svg { flex: none; order: 1; width: 100%; }
.sea { fill: #1d5665; }
polyline { fill: none; stroke-width: 2; stroke-linejoin: round; }
.ahead { stroke: #7fc4c9; }
.past { stroke: var(--brass); }
circle { fill: var(--brass); stroke: var(--night); stroke-width: 2; }
text { fill: var(--mist); font-size: 11px; text-anchor: middle; }

ol { display: grid; grid-template-columns: repeat(7, minmax(0, 1fr)); gap: 3px; margin: 0; padding: 0; }
li { display: grid; margin: 0; }

.hour {
  display: grid;
  align-content: start;
  justify-items: center;
  gap: 0;
  min-width: 0;
  padding: 3px 0;
  border-radius: 6px;
  background: #ffffff0d;
  color: inherit;
  line-height: 1.3;
}

button.hour { background: #21404f; cursor: pointer; }
.hour[aria-pressed="true"] { background: var(--brass); color: var(--night); }
.later[aria-pressed="true"] { background: var(--later); }
[aria-pressed="true"] small { color: inherit; }

.count {
  display: flex;
  align-items: center;
  gap: 2px;
  padding: 0 3px;
  border-radius: 7px;
  background: #b5382a;
  color: var(--paper);
  font-size: 12px;
  line-height: 14px;
}

.count :global(svg) { width: 10px; height: 10px; }
.count.clear { background: var(--night); color: var(--calm); }
