.lags { display: grid; grid-template-columns: 1fr 1fr; gap: 1rem; }
.lag { display: grid; align-content: start; gap: 0.4rem; min-width: 0; }
h2 span { color: var(--curve); }

.track { --thumb: 16px; position: relative; height: 56px; border-radius: 4px; background: var(--screen); }

/* The picture is inset by half a thumb, so that each stop is right under the thumb's center. */
svg {
  position: absolute;
  top: 8px;
  left: calc(var(--thumb) / 2);
  width: calc(100% - var(--thumb));
  height: 40px;
  overflow: visible;
}

polygon { fill: var(--curve); fill-opacity: 0.1; }
polyline { fill: none; stroke: var(--curve); stroke-width: 2; vector-effect: non-scaling-stroke; }

/* The thumb sits on the line, where 63% of the jump has been covered. */
.attack { --thumb-drop: -5px; }
.release { --thumb-drop: 5px; }

.track input {
  position: absolute;
  inset: 0;
  width: 100%;
  height: 100%;
  margin: 0;
  background: none;
  appearance: none;
  cursor: ew-resize;
}

.track input::-webkit-slider-runnable-track { height: auto; background: none; }
.track input::-moz-range-track, .track input::-moz-range-progress { background: none; }

.track input::-webkit-slider-thumb {
  width: var(--thumb);
  height: var(--thumb);
  margin: 0;
  border: 2.5px solid var(--curve);
  border-radius: 50%;
  background: var(--screen);
  box-shadow: none;
  translate: 0 var(--thumb-drop);
  appearance: none;
}

.track input::-moz-range-thumb {
  box-sizing: border-box;
  width: var(--thumb);
  height: var(--thumb);
  border: 2.5px solid var(--curve);
  border-radius: 50%;
  background: var(--screen);
  translate: 0 var(--thumb-drop);
}

.catch { display: flex; flex-wrap: wrap; align-items: center; gap: 0 1rem; }
.catch label { flex: none; font-size: 0.98rem; font-weight: 600; }

/* This keeps room for two lines, or the graphs would be resized in the middle of a drag. */
#caught { display: flex; flex: 1 11rem; align-items: center; min-height: 2lh; }
