.berth-0 { --paint: #dd6650; }
.berth-1 { --paint: #e9b949; }
.berth-2 { --paint: #22406b; }
.berth-3 { --paint: #9cc596; }
.berth-4 { --paint: #a8568a; }
.berth-5 { --paint: #e58a3c; }

.boat { transition: translate var(--glide); }
.craft { animation: bob 3.4s ease-in-out infinite alternate; }
.boat:nth-of-type(2n) .craft { animation-duration: 2.7s; }
.boat:nth-of-type(3n) .craft { animation-delay: -1.6s; }

.wrecked { transition: translate var(--swell); }
.wrecked .craft { transform: rotate(7deg); }
.wrecked:nth-of-type(2n) .craft { transform: rotate(-7deg); }

@keyframes bob {
  from { rotate: -1.8deg; }
  to { rotate: 1.8deg; }
}

.hull { fill: var(--paint); stroke: var(--paper); stroke-width: 1.5; stroke-linejoin: round; }
.pennant { fill: var(--paint); }
.cabin { fill: var(--paper); }
.portholes { stroke: #2c4a5a; stroke-width: 6; stroke-linecap: round; }
.mast { stroke: var(--paper); stroke-width: 1.5; }
.strake { stroke: #fff6; stroke-width: 2; stroke-linecap: round; }
.painter, .tether { stroke: var(--hemp); stroke-width: 4; }
.wake { fill: none; stroke: #a6dcd9; stroke-width: 3; stroke-linecap: round; }
.frayed { stroke: var(--alarm); stroke-width: 2; stroke-dasharray: 2 4; }

.nameplate rect { fill: #0b1e28c0; transition: fill var(--glide); }
.nameplate text { fill: var(--paper); font: italic 16px var(--font-heading); text-anchor: middle; }
.nameplate tspan { font: 700 16px var(--font-sans); }
.warned .nameplate rect, .wrecked .nameplate rect { fill: #b5382a; }
