#harbor {
  position: relative;
  grid-area: harbor;
  overflow: clip;
  isolation: isolate;
  user-select: none;
  -webkit-user-select: none;

  /* Its colors say which cards can be lifted, and where to, so high contrast mustn't replace them. */
  forced-color-adjust: none;

  /* The cards' numbers are backgrounds, which a printout would otherwise leave out. */
  -webkit-print-color-adjust: exact;
  print-color-adjust: exact;
}

.layer {
  position: absolute;
  inset: 0;
  width: 100%;
  height: 100%;
  pointer-events: none;
}

.morning { --zenith: #8ebfd6; --horizon: #f8e3bd; --darkness: 0; }
.noon { --zenith: #62a9d8; --horizon: #cde9ef; --darkness: 0; }
.evening { --zenith: #809bc6; --horizon: #fbc47f; --darkness: 0.15; }
.twilight { --zenith: #4d5596; --horizon: #ff9a72; --darkness: 0.6; }
.night { --zenith: #0c1636; --horizon: #2c4272; --darkness: 1; }
