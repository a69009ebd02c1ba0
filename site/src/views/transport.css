.primary { min-width: 5.6rem; }
