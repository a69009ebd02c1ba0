.cursor { position: absolute; inset-block: 0; border-left: 1px solid var(--foreground); pointer-events: none; }
.cursor-keys { position: absolute; inset: 0; border-radius: 4px; pointer-events: none; }

.readout {
  position: absolute;
  bottom: 0.3rem;
  left: 0.3rem;
  margin: 0;
  padding: 0.15rem 0.45rem;
  border: 1px solid var(--input);
  border-radius: 5px;
  background: var(--screen);
  font-size: 0.75rem;
  line-height: 1.3;
  white-space: nowrap;
}

.flipped .readout { right: 0.3rem; left: auto; }
span { display: block; max-width: 11rem; overflow: hidden; text-overflow: ellipsis; color: var(--muted-foreground); }
