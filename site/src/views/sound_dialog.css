form { display: grid; gap: 0.75rem; }
h2, p { margin: 0; overflow-wrap: anywhere; }
.verdict { min-height: 2.8rem; }
