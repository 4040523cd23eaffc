.reach {
  display: flex;
  align-items: center;
  gap: 0.3rem;
}

.reach p {
  margin: 0 auto 0 0;
}

.choices {
  display: grid;
  gap: 0.3rem;
  margin: 0;
  padding: 0;
  list-style: none;
}

.choice {
  display: grid;
  grid-template-columns: minmax(0, 1fr) auto;
  gap: 0 0.5rem;
  align-items: center;
  width: 100%;
  padding: 0.4rem 0.6rem;
  border: 1px solid var(--border);
  border-radius: 6px;
  line-height: 1.3;
  text-align: start;
}

.choice:hover:enabled {
  background: var(--accent);
}

.choice[aria-pressed="true"] {
  border-color: var(--primary-text);
  background: color-mix(in srgb, var(--primary) 16%, transparent);
}

.choice small {
  grid-column: 1;
  color: var(--muted-foreground);
}
