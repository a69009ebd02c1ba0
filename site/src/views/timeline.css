.legend {
  display: flex;
  flex-wrap: wrap;
  gap: 0.1rem 0.9rem;
  margin: 0;
  padding: 0;
  list-style: none;
  color: var(--muted-foreground);
  font-size: 0.8rem;
}

.legend li { display: flex; overflow-wrap: anywhere; align-items: center; gap: 0.35rem; margin: 0; }
.dash { width: 0.9rem; border-top: 1.5px solid var(--before); }

.lanes {
  position: relative;
  display: flex;
  flex: 1;
  flex-direction: column;
  gap: 4px;
  margin: 0 3rem 0 2.1rem;
  user-select: none;
}

.lane { position: relative; border-radius: 4px; background: var(--screen); }
.levels { flex: 1; min-height: 13rem; }
.gain { height: 3rem; }
.lane > svg { position: absolute; inset: 0; width: 100%; height: 100%; }
path { vector-effect: non-scaling-stroke; }

.grid { stroke: var(--grid); }
.after { fill: var(--tone); opacity: 0.85; }
.peaks { --tone: #e8eef738; fill: var(--tone); }
.excess { fill: var(--tone); }
.before { fill: none; stroke: var(--before); stroke-width: 1; }
.applied { fill: var(--curve); fill-opacity: 0.25; stroke: var(--curve); stroke-opacity: 0.7; }

.scale, .times span {
  position: absolute;
  color: var(--muted-foreground);
  font-size: 0.7rem;
  line-height: 1;
  white-space: nowrap;
}

.scale { right: calc(100% + 0.4rem); translate: 0 -50%; }
.times { position: relative; height: 0.9rem; overflow: hidden; }
.times span { padding: 0.15rem 0 0 0.2rem; border-left: 1px solid var(--input); }

/* Each kind of flag has a row. They stay when empty, or the plot would move during a drag. */
.pins { --row: 1.15rem; position: relative; height: calc(3 * var(--row)); }
.pin.peak { top: 0; }
.pin.swallowed { top: var(--row); }
.pin.hiss { top: calc(2 * var(--row)); }

.pin {
  position: absolute;
  min-width: 3px;
  min-height: 0;
  padding: 0;
  border-radius: 0;
  cursor: zoom-in;
  height: var(--row);
  border-bottom: 3px solid var(--tone);
  color: var(--tone);
  font-size: 0.8rem;
}

/* An icon may reach over the next flag's bar, and still takes its own clicks there. */
.pin span { position: absolute; z-index: 1; inset-block: 0; display: flex; align-items: center; justify-content: center; }
.pin :global(svg) { max-width: 100%; max-height: 100%; }

/* Chromium gives a touch to the nearest thing that reacts to one, which would be a limit's label. */
.levels > svg, .levels > svg:active { touch-action: pan-y; }
.zoomed > svg { cursor: grab; }

.captions { position: relative; height: 1.25rem; }

.caption {
  position: absolute;
  overflow: hidden;
  padding-left: 0.2rem;
  border-radius: 3px;
  background: color-mix(in srgb, var(--tone) 28%, transparent);
  font-size: 0.72rem;
  line-height: 1.25rem;
  text-overflow: ellipsis;
  white-space: nowrap;
}

.zoom { position: relative; }
.zoom > :global(div) { filter: grayscale(1) brightness(0.8); }
.zoom button { position: absolute; top: 50%; left: calc(100% + 0.3rem); font-size: 0.75rem; white-space: nowrap; translate: 0 -50%; }

@media (max-width: 36rem) {
  .lanes { margin-left: 1.8rem; }
  .levels { min-height: 10rem; }
  .times .minor { display: none; }
}
