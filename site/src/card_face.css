.suit-anchor { --ink: #24508f; }
.suit-shell { --ink: #bd3a36; }
.suit-star { --ink: #965d00; }
.suit-fish { --ink: #12775c; }

.face {
  --stock: color-mix(in srgb, var(--ink) 9%, #cbc9be);
  --corners: 6px;
  position: absolute;
  display: grid;
  justify-items: center;
  height: var(--height);
  overflow: hidden;
  border-radius: var(--corners);
  isolation: isolate;
  box-shadow: 0 2px 4px #0005;
  color: var(--ink);
  font-family: var(--font-heading);
  font-variant-numeric: lining-nums;
  animation: turn-over var(--glide);
  transition: var(--glide);
  transition-property: left, top, width, height, translate;
}

/* Forced dark mode darkens pale backgrounds and lightens dark text and icons, and on a light device
   no color-scheme stops it. It leaves pale shapes, SVG gradients and dark backgrounds alone. So the
   paper is a shape, the pips are drawn in a gradient, and the number is cut out of a background. */
.paper {
  position: absolute;
  inset: 0;
  z-index: -1;
  width: 100%;
  height: 100%;
  fill: var(--stock);
  transition: fill var(--glide);
}

stop { stop-color: var(--ink); }
.suit-anchor .pip { stroke: url(#ink-anchor); }
.suit-shell .pip { stroke: url(#ink-shell); }
.suit-star .pip { stroke: url(#ink-star); }
.suit-fish .pip { stroke: url(#ink-fish); }

b {
  background: var(--ink);
  -webkit-background-clip: text;
  background-clip: text;
  -webkit-text-fill-color: transparent;
}

/* The card's edge lies over its paper. Inheriting the radius would restyle all of a card's parts in
   every frame of its glide. */
.face::after {
  content: "";
  position: absolute;
  inset: 0;
  border-radius: var(--corners);
  box-shadow: inset 0 0 0 1px #0004;
}

.loose {
  --stock: color-mix(in srgb, var(--ink) 4%, #fffcf2);
}

.held {
  z-index: 2;
  box-shadow: 0 0 0 2px var(--ink), -6px 0 0 #0006;
  translate: 3px 7px;
}

.dragged {
  transition: none;
}

/* A card first appears when it's drawn, so it turns over from the stock's side. */
@keyframes turn-over {
  from { transform: translateX(-120%) scaleX(0); }
}

.suit-star .pip {
  fill: #eeb032;
}

.on-rope {
  grid-template: 100% / 1fr auto 1fr;
}

.on-rope b {
  font-size: min(var(--fathom) - 1px, 24px);
  line-height: var(--fathom);
}

.on-rope .strand {
  width: 8px;
  background: repeating-linear-gradient(
    -50deg,
    var(--ink) 0 1.5px,
    color-mix(in srgb, var(--ink) 45%, var(--stock)) 2.5px 5px,
    var(--ink) 6px
  );
}

.on-rope .pips {
  display: flex;
  flex-direction: column;
  justify-content: space-around;
}

.on-rope .pip {
  width: min(var(--fathom) - 3px, 18px);
  height: min(var(--fathom) - 3px, 18px);
}

.on-coil {
  --corners: 0 6px 6px 0;
  align-content: start;
  padding-top: 4px;
  font-size: 17px;
  line-height: 1.2;
}

.on-coil.loose {
  --corners: 6px;
  align-content: center;
  padding: 0;
  font-size: min(var(--height) * 0.4, 34px);
}

.on-coil .pip {
  width: 0.85em;
  height: 0.85em;
}

.pips {
  display: flex;
}

.sliver > :not(.paper) {
  visibility: hidden;
}
