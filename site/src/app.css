main {
  position: relative;
  display: grid;
  grid-template: "harbor header" auto "harbor office" minmax(0, 1fr) / minmax(0, 1fr) 340px;
  height: 100dvh;
  max-width: 1920px;
  margin: 0 auto;
  background: var(--night);
  color: var(--paper);
}

header {
  grid-area: header;
  margin: 18px 20px 10px;
  padding-bottom: 14px;
  border-bottom: 1px solid #ffffff1c;
}

h1 {
  font-size: 26px;
  font-weight: 600;
  letter-spacing: 0;
}

h1 i {
  color: var(--brass);
  font-weight: 400;
}

aside {
  display: flex;
  flex-direction: column;
  grid-area: office;
  gap: 14px;
  padding: 0 20px 20px;
  overflow-y: auto;
  scroll-padding-top: 140px;
}

#deal {
  color: var(--mist);
  font-size: 13px;
}

.premise {
  margin-top: 8px;
  font: italic 15px / 1.35 var(--font-heading);
}

.notices {
  display: grid;
  gap: 6px;
}

footer {
  display: flex;
  flex-wrap: wrap;
  order: 2;
  gap: 6px;
  margin-top: auto;
}

footer button {
  flex: 1;
  padding-inline: 6px;
}

@media (height < 720px) {
  .premise { display: none; }
}

/* On a phone the controls go below the harbor, and the page scrolls. */
@media (width < 860px) {
  main {
    grid-template:
      "header" auto
      "harbor" clamp(490px, 100svh - 346px, 900px)
      "office" auto / minmax(0, 1fr);
    height: auto;
  }

  header {
    display: flex;
    flex-wrap: wrap;
    align-items: baseline;
    justify-content: space-between;
    margin: 0;
    padding: 8px 12px;
    border: 0;
  }

  h1 { font-size: 19px; }
  .premise { display: none; }
  aside { gap: 10px; min-height: var(--kept-height); padding: 10px 12px 16px; }
}

/* A narrow one packs the controls, the row of hours and the notices closely, to keep them in view. */
@media (width < 640px) {
  main { grid-template-rows: auto clamp(490px, 100svh - 260px, 900px) auto; }
  header { padding-block: 1px; }
  h1 { font-size: 17px; }
  aside { gap: 5px; padding-top: 4px; }
  .notices { grid-template-columns: repeat(2, minmax(0, 1fr)); gap: 5px; }
}

/* If it's short too, the sky gives way. */
@media (width < 640px) and (height < 750px) {
  main { grid-template-rows: auto clamp(407px, 100svh - 260px, 470px) auto; }
}

/* In a small window that's wider than it's high, such as a phone held sideways, the harbor has the
   whole height, and only the office scrolls. */
@media (520px <= width < 860px) and (orientation: landscape), (width >= 860px) and (height < 560px) {
  main {
    grid-template:
      "harbor header" auto
      "harbor office" minmax(0, 1fr) / minmax(0, 1fr) clamp(210px, 35%, 300px);
    height: 100dvh;
  }

  header { margin: 0; padding: 4px 8px 0; border: 0; }
  h1 { display: none; }
  aside { gap: 6px; min-height: 0; padding: 0 8px 8px; scroll-padding-top: 130px; }
  .notices { grid-template-columns: none; }
}
