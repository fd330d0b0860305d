#harbor {
  position: relative;
  grid-area: harbor;
  overflow: clip;
  isolation: isolate;
  user-select: none;
  -webkit-user-select: none;
}

.layer {
  position: absolute;
  inset: 0;
  width: 100%;
  height: 100%;
  pointer-events: none;
}
