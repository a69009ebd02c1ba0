form { display: grid; gap: 0.75rem; }
form :global(label.inline) { justify-content: space-between; }
h2, form :global(p) { margin: 0; }
h2, .verdict { overflow-wrap: anywhere; }

.verdict { min-height: 2.8rem; }
ul { display: flex; flex-wrap: wrap; gap: 0 1rem; margin: 0; padding: 0; list-style: none; }
li { display: flex; align-items: center; gap: 0.35rem; margin: 0; color: var(--muted-foreground); font-size: 0.87rem; }
.alert { margin-top: 0.5rem; }
