/* Beside the harbor, it takes the warning's place, and hides nothing. */
section {
  display: grid;
  gap: 8px;
  padding: 16px;
  border-radius: 12px;
  outline: 1px solid #b39a62;
  outline-offset: -6px;
  background: var(--paper);
  box-shadow: 0 10px 30px #0007;
  color: var(--night);
  text-align: center;
  animation: lower 700ms ease-out;
}

@keyframes lower {
  from { opacity: 0; }
}

h2 { font-size: 26px; }
.lost h2 { color: #a93325; }

/* A long list of mishaps mustn't push the buttons out of view. */
.lost p { order: 1; margin-top: 4px; }

div { display: flex; flex-wrap: wrap; justify-content: center; gap: 8px; margin-top: 4px; scroll-margin: 2px; }
