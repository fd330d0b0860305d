main {
  display: grid;
  grid-template: "harbor header" auto "harbor office" minmax(0, 1fr) / minmax(0, 1fr) 340px;
  height: 100dvh;
  min-height: 560px;
  max-width: 1680px;
  margin: 0 auto;
  background: var(--night);
  color: var(--paper);
}

header {
  grid-area: header;
  padding: 20px 20px 14px;
}

h1 {
  font-size: 26px;
  font-weight: 600;
  letter-spacing: 0;
}

h1 i {
  color: var(--brass);
  font-weight: 400;
}

aside {
  display: flex;
  flex-direction: column;
  grid-area: office;
  gap: 14px;
  padding: 4px 20px 20px;
  overflow-y: auto;
}

#deal {
  color: var(--mist);
  font-size: 13px;
}

.premise {
  margin-top: 8px;
  font: italic 15px / 1.35 var(--font-heading);
}

footer {
  display: flex;
  gap: 6px;
  margin-top: auto;
}

footer button {
  flex: 1;
}
