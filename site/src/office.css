aside {
  display: flex;
  flex-direction: column;
  grid-area: office;
  overflow-y: auto;
}
