section {
  --tone: var(--alarm);
  display: grid;
  align-content: start;
  gap: 6px;
  padding: 12px 14px;
  border: 1px solid color-mix(in srgb, var(--tone) 45%, transparent);
  border-radius: 10px;
  background: color-mix(in srgb, var(--tone) 10%, transparent);
  font-size: 14px;
}

.clear {
  --tone: var(--calm);
}

#outlook {
  --tone: var(--later);
}

h2 {
  display: flex;
  align-items: center;
  gap: 8px;
  color: var(--tone);
  font-size: 19px;
}

p {
  color: var(--mist);
}

ul {
  margin: 0;
  padding: 0;
}

li {
  display: flex;
  justify-content: space-between;
  gap: 8px;
  margin: 0;
}

li span {
  color: var(--tone);
  white-space: nowrap;
}

/* On a phone the hazards come before the water's depth, since the end may be out of view. */
@media (width < 860px), (height < 560px) {
  section { gap: 1px; padding: 4px 7px; font-size: 13px; line-height: 1.25; }
  h2 { gap: 4px; font-size: 15px; }
  p { order: 1; }
}

/* On a narrow one, the warning and the outlook share a row. */
@media (width < 640px) {
  #warning:last-child { grid-column: 1 / -1; }
  #warning:not(:last-child), #outlook { font-size: 12px; }
  li { gap: 4px; }
}
