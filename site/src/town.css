.town { filter: brightness(calc(1 - 0.55 * var(--darkness))); transition: filter 2s; }
.far-hills { fill: #6d939a90; }
.hills { fill: #628a76; }
.roof { fill: #4a5a68; }
.stripes { fill: #c9523f; }
.wall-0 { fill: #f3ecdb; }
.wall-1 { fill: #dba08c; }
.wall-2 { fill: #a5c2cb; }
.wall-3 { fill: #e6cb8b; }
.wall-4 { fill: #c4bcad; }

.nightfall { opacity: var(--darkness); transition: opacity 2s; }
.nightfall rect { fill: #08123074; }
.lamps { fill: #ffd873; }
