.takeaway { display: grid; grid-template-columns: 1fr 1fr; gap: 0.8rem; }
.sound { display: grid; grid-column: 1 / -1; grid-template-columns: 1fr auto; align-items: center; gap: 0.4rem 0.8rem; }
.sound > :is(.primary, p) { grid-column: 1 / -1; overflow-wrap: anywhere; }
