h2 { font-size: 26px; }

/* One press selects all of it. */
#link {
  margin-block: 14px;
  padding: 10px 14px;
  border-radius: 10px;
  background: var(--night);
  color: var(--brass);
  overflow-wrap: anywhere;
  user-select: all;
  -webkit-user-select: all;
}

button { width: 100%; }
