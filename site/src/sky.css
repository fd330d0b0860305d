stop { transition: stop-color 2s; }
.zenith { stop-color: var(--zenith); }
.horizon { stop-color: var(--horizon); }

.orbit { transition: translate var(--swell); }
.sun { fill: #fff6d2; stroke: #fff6d250; stroke-width: 14; }
.moon { fill: #f3efdc; }
.star { stroke: #fff; stroke-width: 1.8; stroke-linecap: round; }
.stars { opacity: var(--darkness); transition: opacity 2s; }
.gulls { fill: none; stroke: #fff; stroke-width: 1.5; opacity: calc(1 - var(--darkness)); }
