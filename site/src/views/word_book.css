.pages {
  position: relative;
  height: min(22rem, 45dvh);
  padding: 0 0.9rem 0.9rem;
  overflow-y: auto;
  overflow-wrap: anywhere;
  border-radius: 12px;
  background: var(--night);
}

/* The list opens at a heading, so the room above one is part of it. */
.pages > h3 { padding-top: 0.9rem; }
.pages > p:first-child { margin-top: 0.9rem; }
s { color: var(--haze); text-decoration-color: var(--strike); }
.words { margin: 0.3rem 0 0; font: 0.95rem / 1.7 ui-monospace, monospace; word-spacing: 0.5em; }
