section {
  display: grid;
  gap: 8px;
  font-size: 14px;
}

#moves-left {
  display: flex;
  align-items: center;
  gap: 6px;
}

#moves-left strong {
  flex: 1;
}

.token {
  width: 16px;
  height: 16px;
  border: 2px solid var(--brass);
  border-radius: 50%;
  background: var(--brass);
  transition: var(--glide);
}

.used {
  border-color: #4a616b;
  background: transparent;
}

/* It keeps its height, so that the buttons stay where they are. */
#prompt {
  min-height: 2lh;
  color: var(--mist);
}

.buttons {
  display: flex;
  gap: 6px;
}

button {
  height: 42px;
  padding-inline: 12px;
}

.draw {
  flex: 1;
  font-weight: 700;
}

.risky {
  border-color: var(--alarm);
  color: var(--alarm);
}
