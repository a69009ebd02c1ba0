svg { display: block; width: 100%; max-width: 30rem; margin: 0 auto; overflow: visible; touch-action: none; user-select: none; }
text { fill: var(--muted-foreground); font-size: 11px; }

.screen { fill: var(--screen); }
.grid { stroke: var(--grid); }
.diagonal { stroke: var(--before); stroke-opacity: 0.45; stroke-dasharray: 3 4; }
.region { font-style: italic; opacity: 0.75; }
.hill { fill: var(--tone); fill-opacity: 0.6; }
.bend { fill: var(--curve); fill-opacity: 0.1; }

.curve {
  fill: none;
  stroke: var(--curve);
  stroke-width: 3;
  stroke-linejoin: round;
  cursor: copy;
}

.heard { fill: var(--tone); stroke: var(--foreground); stroke-width: 2; }

.handle { outline: none; cursor: grab; }
.halo { fill: var(--curve); fill-opacity: 0; transition: fill-opacity 120ms; }
.knob { fill: var(--screen); stroke: var(--curve); stroke-width: 2.5; }
.handle:hover .halo, .selected .halo { fill-opacity: 0.2; }
.handle:focus-visible .halo { stroke: var(--foreground); stroke-width: 1.5; }
.selected .knob { fill: var(--curve); }
