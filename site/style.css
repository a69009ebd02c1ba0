@import "stet/look";

@palette { color: #f2c14e; gray: cool }

:root {
  --font-size: 15px;
  --screen: #0b0f16;
  --grid: #ffffff14;
  --curve: #f2c14e;
  --before: #e8eef7b0;
  font-variant-numeric: tabular-nums;
}

/* Each of these sets the color that an element is drawn in. */
.voice-1 { --tone: #3fb9ad; }
.voice-2 { --tone: #8f86f2; }
.voice-3 { --tone: #9fcb62; }
.voice-4 { --tone: #5aa7f0; }
.voice-5 { --tone: #d98ad6; }
.voice-6 { --tone: #c9ab8a; }
.pause { --tone: #566175; }
.swallowed { --tone: #ff8fc7; }
.hiss, .noise { --tone: #ff9f45; }
.peak, .ceiling { --tone: #ff6b6b; }

.swatch {
  display: inline-block;
  flex: none;
  width: 0.65rem;
  height: 0.65rem;
  border-radius: 3px;
  background: var(--tone);
}

/* Some words, after a swatch or an icon. */
.tagged { display: inline-flex; align-items: center; gap: 0.4rem; vertical-align: top; }
.tagged > svg { flex: none; color: var(--tone); }

/* It fills the window, so that a file can be dropped anywhere. */
.studio { min-height: 100dvh; padding: 0.9rem max(1.25rem, 50% - 48.75rem) 2rem; outline-offset: -4px; }

.masthead {
  display: flex;
  flex-wrap: wrap;
  align-items: center;
  justify-content: space-between;
  gap: 0.6rem 1.5rem;
  margin-bottom: 0.9rem;
}

#reopen { margin: 0 0 0.8rem; overflow-wrap: anywhere; }

.masthead h1 { display: flex; align-items: center; gap: 0.5rem; font-size: 1.35rem; }
.masthead h1 svg { color: var(--curve); }
.masthead p { margin: 0; font-size: 0.87rem; }
.masthead select { width: auto; max-width: 14rem; text-overflow: ellipsis; }

.panel {
  display: flex;
  flex-direction: column;
  gap: 0.6rem;
  min-width: 0;
  overflow-wrap: break-word;
  padding: 0.8rem 1rem;
  border: 1px solid var(--border);
  border-radius: 12px;
  background: var(--card);
}

.panel > header {
  display: flex;
  flex-wrap: wrap;
  align-items: center;
  justify-content: space-between;
  gap: 0.4rem 1rem;
}

.panel h2 { margin: 0; font-size: 0.98rem; }
.panel table { font-size: 0.87rem; }
.panel :is(tr, th) { --row-background: var(--card); background: var(--card); }
.panel td { padding-block: 0.35rem; vertical-align: middle; }
.hint { margin: 0; color: var(--muted-foreground); font-size: 0.8rem; }
.tools { display: flex; flex-wrap: wrap; align-items: center; gap: 0.3rem; }

label.inline { display: flex; align-items: center; gap: 0.4rem; font-size: 0.87rem; white-space: nowrap; }
label.inline input { width: 4.8rem; min-height: 0; height: 1.9rem; padding: 0 0.2rem 0 0.5rem; }

.desk { display: grid; grid-template-columns: minmax(0, 1fr); gap: 0.8rem; }
.column { display: contents; }

/* In one column, the plot goes right above the curve, so that both are in sight during a drag. */
@media (max-width: 61.99rem) {
  #timeline { order: -3; }
  #curve { order: -2; }
  #timing { order: -1; }
  .takeaway, #explanation { order: 1; }
}

@media (min-width: 62rem) {
  .desk { grid-template-columns: clamp(22rem, 29vw, 28rem) minmax(0, 1fr); }
  .column { display: flex; flex-direction: column; gap: 0.8rem; min-width: 0; }
  #curve, #timeline, #explanation { flex: 1; }
}

@media (max-width: 36rem) {
  .studio { padding-inline: 0.5rem; }
  .panel { padding-inline: 0.7rem; }
  .masthead .tools { width: 100%; }
  .masthead select { flex: 1 60%; width: 0; min-width: 0; max-width: none; }
  .masthead .tools > button:not(.icon) { flex: 1; }
}
