.intake { width: 42rem; max-width: calc(100vw - 2rem) }

textarea {
  field-sizing: fixed;
  height: 16rem;
  font: 12px/18px var(--font-mono, ui-monospace, monospace);
}
