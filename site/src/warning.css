section {
  --tone: var(--alarm);
  display: grid;
  align-content: start;
  gap: 6px;
  padding: 12px 14px;
  border: 1px solid color-mix(in srgb, var(--tone) 45%, transparent);
  border-radius: 10px;
  background: color-mix(in srgb, var(--tone) 10%, transparent);
  font-size: 14px;
}

.clear {
  --tone: var(--calm);
}

#outlook {
  --tone: var(--later);
}

h2 {
  display: flex;
  align-items: center;
  gap: 8px;
  color: var(--tone);
  font-size: 19px;
}

p {
  color: var(--mist);
}

ul {
  margin: 0;
  padding: 0;
}

li {
  display: flex;
  justify-content: space-between;
  gap: 8px;
  margin: 0;
}

li span {
  color: var(--tone);
  white-space: nowrap;
}
