.forecast { transition: translate var(--swell); }
.next-line { stroke: var(--brass); stroke-width: 2; stroke-dasharray: 7 6; }

text { font-size: 13px; font-weight: 700; text-anchor: middle; }

.next-drop path { fill: var(--brass); }
.next-drop text { fill: var(--night); }

.swing {
  fill: #d9fff61c;
  stroke: #d9fff660;
  vector-effect: non-scaling-stroke;
  transition: scale var(--glide), fill var(--glide);
}

.swing.fouled { fill: #ff5c405c; stroke: var(--alarm); }

.shared rect { fill: #0e2b38; }
.shared text { fill: var(--paper); }
.shared tspan { font-size: 10px; font-weight: 400; }
.shared.fouled rect { fill: #b5382a; }
