/* layouts.css says where the header, the harbor and the office go. */
main {
  position: relative;
  display: grid;
  max-width: 1920px;
  margin: 0 auto;
  background: var(--night);
  color: var(--paper);
}

header {
  grid-area: header;
  margin: 18px 20px 10px;
  padding-bottom: 14px;
  border-bottom: 1px solid #ffffff1c;
}

h1 {
  font-size: 26px;
  font-weight: 600;
  letter-spacing: 0;
}

h1 i {
  color: var(--brass);
  font-weight: 400;
}

#deal {
  color: var(--mist);
  font-size: 13px;
}

.premise {
  margin-top: 8px;
  font: italic 15px / 1.35 var(--font-heading);
}

.notices {
  display: grid;
  gap: 6px;
}

footer {
  display: flex;
  flex-wrap: wrap;
  order: 2;
  gap: 6px;
  margin-top: auto;
}

footer button {
  flex: 1;
  padding-inline: 6px;
}
