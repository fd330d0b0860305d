@import "stet/look";
@import "./layouts.css";

@palette { color: #e9b949; gray: cool }

:root {
  --font-heading: "Iowan Old Style", "Palatino Linotype", Palatino, Georgia, "Liberation Serif", serif;
  --night: #0e222c;
  --paper: #fbf5e6;
  --brass: #f0c562;
  --hemp: #dcbd85;
  --alarm: #ff8a73;
  --calm: #9fdcc8;
  --mist: #a9c0c8;

  /* Brass is the next hour's color, and this is any later one's. */
  --later: #d7bdff;

  /* How cards and boats travel, and how the water does. */
  --glide: 320ms cubic-bezier(0.3, 0.7, 0.3, 1);
  --swell: 900ms ease-in-out;
}

h1, h2, p {
  margin: 0;
}

dialog {
  background: #14303d;
}

.dark button:not(.primary, .danger, .plain, .light *) {
  background: #21404f;
}

.dark button:not(.primary, .danger, .plain, .light *):enabled:hover {
  background: #2c5163;
}

h2 {
  font-family: var(--font-heading);
  letter-spacing: 0;
}

body {
  background: var(--night);
}

@media (prefers-reduced-motion: reduce) {
  *, ::before, ::after {
    animation: none !important;
    transition: none !important;
  }
}
