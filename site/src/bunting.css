.cord { fill: none; stroke: #3c3128; }
.flag { animation: flutter 1.3s ease-in-out infinite alternate; }
.color-0 { fill: #d2513f; }
.color-1 { fill: var(--paper); animation-delay: -0.4s; }
.color-2 { fill: #24508f; animation-delay: -0.8s; }
.color-3 { fill: #e9a826; animation-delay: -1.2s; }

@keyframes flutter {
  from { transform: skewX(-14deg); }
  to { transform: skewX(14deg); }
}
