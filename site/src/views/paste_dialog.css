form { display: grid; gap: 0.75rem; }
h2, p { margin: 0; }

textarea {
  width: 100%;
  height: 11rem;
  font-family: ui-monospace, monospace;
  font-size: 0.87rem;
  field-sizing: fixed;
}

.verdict { min-height: 2.8rem; overflow-wrap: anywhere; }
ul { display: flex; flex-wrap: wrap; gap: 0 1rem; margin: 0; padding: 0; list-style: none; }
li { display: flex; align-items: center; gap: 0.35rem; margin: 0; color: var(--muted-foreground); font-size: 0.87rem; }
.alert { margin-top: 0.5rem; }
label.inline { justify-content: space-between; }
