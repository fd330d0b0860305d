.deck { fill: #5d4a3b; }
.coping { fill: #a39c8c; }
.bollard { fill: #1b2226; }
.pale-stone { fill: #ffffff0a; }
.seam { fill: none; stroke: #0003; }
.hitch { fill: none; stroke: var(--hemp); stroke-width: 3; stroke-linecap: round; }
.ripple { fill: none; stroke: #ffffff1c; stroke-width: 1.5; stroke-linecap: round; }
.foam { fill: none; stroke: #cdeeea; stroke-width: 2; }

.water { transition: translate var(--swell); }
.waves { animation: lap 9s linear infinite; }

@keyframes lap {
  to { translate: 80px 0; }
}

.pile-name { fill: #ecdcbc; font: italic 14px var(--font-heading); text-anchor: middle; }
.beside { text-anchor: end; dominant-baseline: middle; }

.gauge rect { fill: #0e222c70; }
.gauge path { stroke: #ffffff60; }
.gauge text { fill: #e6efee; font-size: 11px; text-anchor: middle; }
