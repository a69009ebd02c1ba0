textarea {
  width: 100%;
  height: 11rem;
  font-family: ui-monospace, monospace;
  font-size: 0.87rem;
  field-sizing: fixed;
}
