.forecast { transition: translate var(--swell); }
.next-line { stroke: var(--brass); stroke-width: 2; stroke-dasharray: 7 6; }

text { font-size: 13px; font-weight: 700; text-anchor: middle; }

.next-drop path { fill: var(--brass); }
.next-drop text { fill: var(--night); }

.swing {
  fill: #d9fff61c;
  stroke: #d9fff660;
  vector-effect: non-scaling-stroke;
  transition: scale var(--glide), fill var(--glide);
}

.swing.fouled { fill: #ff5c405c; stroke: var(--alarm); }

.shared rect { fill: #0e2b38; }
.shared text { fill: var(--paper); }
.shared tspan { font-size: 10px; font-weight: 400; }
.shared.fouled rect { fill: #b5382a; }

/* A later hour has a color of its own and is dotted, so that it isn't taken for the next. */
.later .next-line { stroke: var(--later); stroke-width: 3; stroke-dasharray: 3 5; }
.later .next-drop path { fill: var(--later); }
.later .swing:not(.fouled) { fill: #d7bdff38; stroke: var(--later); }
.later .swing { stroke-dasharray: 3 3; }
.later .shared rect { stroke: var(--later); stroke-width: 2; stroke-dasharray: 3 2; }
.later .shared:not(.fouled) rect { fill: #4b3576; }
.how-far rect { fill: #4b3576; }
.how-far text { fill: var(--paper); }
