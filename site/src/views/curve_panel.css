.point-fields { display: flex; align-items: center; gap: 0.6rem; }
output { margin-left: auto; color: var(--curve); font-size: 0.87rem; white-space: nowrap; }
