.verdict-safe {
  --tone: var(--safe);
}

.verdict-faint {
  --tone: var(--faint);
}

.verdict-changed {
  --tone: var(--changed);
}

.verdict-only_while_hidden {
  --tone: var(--hidden);
}

.plain-count {
  --tone: var(--muted-foreground);
}

.refused {
  --tone: var(--foreground);
}

.banner {
  display: grid;
  grid-template-columns: minmax(0, 1fr) auto;
  gap: 0.15rem 1rem;
  align-items: center;
  padding: 0.6rem 0.9rem;
  border: 1px solid color-mix(in srgb, var(--tone) 35%, transparent);
  border-radius: 8px;
  background: color-mix(in srgb, var(--tone) 8%, var(--background));
}

.banner p {
  margin: 0;
}

.banner h2 {
  display: flex;
  align-items: center;
  gap: 0.4rem;
  margin: 0.1rem 0 0;
  color: var(--tone);
  font-size: 1.2rem;
}

.buttons {
  display: flex;
  gap: 0.4rem;
}

.chip {
  display: inline-flex;
  align-items: center;
  justify-content: center;
  gap: 0.2rem;
  min-width: 4.1rem;
  padding: 0.05rem 0.45rem;
  border-radius: 999px;
  background: color-mix(in srgb, var(--tone) 15%, transparent);
  color: var(--tone);
  font-size: 0.8rem;
  font-variant-numeric: tabular-nums;
  font-weight: 600;
  white-space: nowrap;
}

.chip.verdict-only_while_hidden {
  outline: 1px dashed;
  outline-offset: -1px;
}

/* It has room for two lines, so that the picture stays still from one verdict to the next. */
.cause {
  grid-column: 1 / -1;
  min-height: 2.6em;
  line-height: 1.3;
}

.subject {
  color: var(--muted-foreground);
}
