.suit-anchor { --ink: #24508f; }
.suit-shell { --ink: #bd3a36; }
.suit-star { --ink: #965d00; }
.suit-fish { --ink: #12775c; }

.face {
  --stock: color-mix(in srgb, var(--ink) 9%, #cbc9be);
  position: absolute;
  display: grid;
  justify-items: center;
  height: var(--height);
  overflow: hidden;
  border-radius: 6px;
  background: var(--stock);
  box-shadow: inset 0 0 0 1px #0004, 0 2px 4px #0005;
  color: var(--ink);
  font-family: var(--font-heading);
  font-variant-numeric: lining-nums;
  animation: turn-over var(--glide);
  transition: var(--glide);
  transition-property: left, top, width, height, background-color, translate;
}

.loose {
  --stock: color-mix(in srgb, var(--ink) 4%, #fffcf2);
}

.held {
  z-index: 2;
  box-shadow: 0 0 0 2px var(--ink), -6px 0 0 #0006;
  translate: 3px 7px;
}

.dragged {
  transition: none;
}

/* A card first appears when it's drawn, so it turns over from the stock's side. */
@keyframes turn-over {
  from { transform: translateX(-120%) scaleX(0); }
}

.suit-star .pip {
  fill: #eeb032;
}

.on-rope {
  grid-template: 100% / 1fr auto 1fr;
}

.on-rope b {
  font-size: min(var(--fathom) - 1px, 24px);
  line-height: var(--fathom);
}

.on-rope .strand {
  width: 8px;
  background: repeating-linear-gradient(
    -50deg,
    var(--ink) 0 1.5px,
    color-mix(in srgb, var(--ink) 45%, var(--stock)) 2.5px 5px,
    var(--ink) 6px
  );
}

.on-rope .pips {
  display: flex;
  flex-direction: column;
  justify-content: space-around;
}

.on-rope .pip {
  width: min(var(--fathom) - 3px, 18px);
  height: min(var(--fathom) - 3px, 18px);
}

.on-coil {
  align-content: start;
  padding-top: 4px;
  border-radius: 0 6px 6px 0;
  font-size: 17px;
  line-height: 1.2;
}

.on-coil.loose {
  align-content: center;
  padding: 0;
  border-radius: 6px;
  font-size: min(var(--height) * 0.4, 34px);
}

.on-coil .pip {
  width: 0.85em;
  height: 0.85em;
}

.pips {
  display: flex;
}

.sliver > * {
  visibility: hidden;
}
