.help {
  width: min(38rem, 100% - 2rem);
  max-width: none;
}

header {
  display: flex;
  align-items: center;
  justify-content: space-between;
}

.terms {
  display: grid;
  grid-template-columns: auto 1fr;
  gap: 0.4rem 1rem;
  align-items: baseline;
}

dt {
  color: var(--foreground);
  font-weight: 600;
}

dd {
  margin: 0;
}

.safe {
  color: var(--safe);
}

.faint {
  color: var(--faint);
}

.changed {
  color: var(--changed);
}

.only-while-hidden {
  color: var(--hidden);
}
