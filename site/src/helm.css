/* layouts.css keeps these in place, and its `scroll-padding-top` has to follow their height. */
section {
  z-index: 1;
  display: grid;
  order: -1;
  gap: 8px;
  background: var(--night);
  font-size: 14px;
}

#moves-left {
  display: flex;
  align-items: center;
  gap: 6px;
}

#moves-left strong {
  flex: 1;
}

/* Only the upright layout shows this. */
#hour {
  display: none;
  color: var(--brass);
}

.token {
  width: 16px;
  height: 16px;
  border: 2px solid var(--brass);
  border-radius: 50%;
  background: var(--brass);
  transition: var(--glide);
}

.used {
  border-color: #4a616b;
  background: transparent;
}

/* It keeps its height, so that the buttons stay where they are. */
#prompt {
  min-height: 2lh;
  color: var(--mist);
}

.buttons {
  display: flex;
  gap: 6px;
}

button {
  gap: 4px;
  height: 42px;
  padding-inline: 6px;
}

/* Where four buttons are a squeeze, "Draw anyway" takes two lines. */
.draw {
  flex: 1;
  min-width: 0;
  padding: 0 2px;
  line-height: 1.1;
  white-space: normal;
  font-weight: 700;
}

.risky {
  border-color: var(--alarm);
  color: var(--alarm);
}
