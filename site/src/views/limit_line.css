.limit {
  position: absolute;
  inset-inline: 0;
  height: 12px;
  translate: 0 -50%;
  cursor: ns-resize;
  touch-action: none;
}

.limit::before { content: ""; position: absolute; inset: 50% 0 auto; border-top: 1px dashed var(--tone); }

span {
  position: absolute;
  top: 50%;
  left: 100%;
  width: 3.6rem;
  padding: 0.15rem 0;
  border: 1px solid var(--tone);
  border-radius: 6px;
  background: var(--screen);
  color: var(--tone);
  font-size: 0.75rem;
  line-height: 1.1;
  text-align: center;
  translate: 0 -50%;
}

small { display: block; color: inherit; font-size: 0.65rem; line-height: inherit; }
.limit:hover span { background: var(--tone); color: var(--screen); }
