h2 { outline: none; font-size: 26px; }

/* It stays in view when a low window makes the dialog scroll. */
.caution {
  position: sticky;
  top: -24px;
  z-index: 1;
  margin-inline: -24px;
  padding: 4px 24px;
  background: var(--night);
  font-size: 13px;
  color: var(--alarm);
}

.levels { display: grid; gap: 8px; }

.level {
  display: grid;
  grid-template-columns: auto 1fr auto;
  align-items: center;
  gap: 2px 10px;
  width: 100%;
  padding: 10px 14px;
  border: 1px solid #ffffff24;
  border-radius: 10px;
  cursor: pointer;
}

.level:has(:checked) { border-color: var(--brass); background: #f0c56214; }
.level strong { grid-area: 1 / 2; font: 600 18px var(--font-heading); }
.record { grid-area: 1 / 3; color: var(--brass); }
.terms { grid-column: 2 / -1; color: var(--mist); }

.numbers { display: flex; align-items: end; gap: 8px; }
.numbers label { flex: 1; min-width: 0; }
