.limits { display: flex; flex-wrap: wrap; gap: 0.4rem 1rem; }
.limits span, .swallowed { color: var(--tone); }

.offers { display: grid; grid-template-columns: repeat(auto-fit, minmax(12rem, 1fr)); gap: 0.6rem; }
.offers:empty { display: none; }

.offer {
  display: flex;
  align-items: center;
  justify-content: start;
  gap: 0.75rem;
  padding: 0.5rem;
  border: 1px solid var(--input);
  border-radius: 10px;
  text-align: start;
  transition: border-color 120ms, background-color 120ms;
}

.offer:hover, .offer[aria-pressed="true"] { border-color: var(--curve); }
.offer[aria-pressed="true"] { background: color-mix(in srgb, var(--curve) 10%, transparent); }

.thumbnail { flex: none; width: 3.8rem; height: 3.8rem; border-radius: 5px; background: var(--screen); }
path { stroke: var(--before); stroke-opacity: 0.4; stroke-width: 4; }
polyline { fill: none; stroke: var(--curve); stroke-width: 12; stroke-linejoin: round; }

.facts { display: grid; color: var(--muted-foreground); font-size: 0.8rem; line-height: 1.35; }
strong { display: flex; align-items: center; gap: 0.3rem; color: var(--foreground); font-size: 0.95rem; }
b { color: var(--curve); }

/* This keeps room for the longer advice, or the plot above would be resized during a limit's drag. */
#advice { min-height: 2lh; }
#advice button { font-size: inherit; line-height: inherit; vertical-align: baseline; }
