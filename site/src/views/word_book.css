.pages {
  height: min(22rem, 45dvh);
  padding: 0.9rem;
  overflow-y: auto;
  overflow-wrap: anywhere;
  border-radius: 12px;
  background: var(--night);
}

.words { margin: 0.3rem 0 1rem; font: 0.95rem / 1.7 ui-monospace, monospace; word-spacing: 0.5em; }
