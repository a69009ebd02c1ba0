.scores { display: grid; grid-template-columns: repeat(2, 1fr); gap: 0.8rem; margin: 0; }

@media (min-width: 44rem) {
  .scores { grid-template-columns: repeat(4, 1fr); }
}

.scores > div { padding: 0.55rem 0.9rem; border: 1px solid var(--border); border-radius: 12px; background: var(--card); }
dt, dd { margin: 0; color: var(--muted-foreground); font-size: 0.8rem; font-weight: 400; }
.figure { color: var(--foreground); font-size: 1.5rem; font-weight: 650; line-height: 1.25; }
#gap .figure { color: var(--curve); }

.scores > .faulty { border-color: color-mix(in srgb, var(--tone) 55%, transparent); }
.faulty dd { color: var(--tone); }

/* There's room kept for a second line, or the plot would jump while a limit is being dragged. */
@media (max-width: 78rem) {
  dd:last-child { min-height: 2lh; }
}
