section {
  display: flex;
  flex-wrap: wrap;
  grid-column: 1 / -1;
  align-items: center;
  justify-content: space-between;
  gap: 6px;
  padding: 12px 14px;
  border-radius: 10px;
  background: #8f2c20;
}

h2 {
  display: flex;
  align-items: center;
  gap: 8px;
  font-size: 19px;
}
