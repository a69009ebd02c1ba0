.limit {
  position: absolute;
  inset-inline: 0;
  height: 12px;
  translate: 0 -50%;
  cursor: ns-resize;
  touch-action: pan-y;
}

.limit::before { content: ""; position: absolute; inset: 50% 0 auto; border-top: 1px dashed var(--tone); }

/* Without the gap, a finger on the plot's last pixel would count as being on the label. */
span {
  position: absolute;
  top: 50%;
  left: calc(100% + 2px);
  width: calc(3.6rem - 2px);
  padding: 0.15rem 0;
  border: 1px solid var(--tone);
  border-radius: 6px;
  background: var(--screen);
  color: var(--tone);
  font-size: 0.75rem;
  line-height: 1.1;
  text-align: center;
  white-space: nowrap;
  touch-action: none;
  translate: 0 -50%;
}

small { display: block; color: inherit; font-size: 0.65rem; line-height: inherit; }
.limit:hover span { background: var(--tone); color: var(--screen); }
