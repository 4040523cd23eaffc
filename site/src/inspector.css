header {
  display: flex;
  flex-wrap: wrap;
  align-items: center;
  gap: 0.4rem;
}

header h2 {
  margin-right: auto;
}

.jumps {
  display: flex;
  gap: 0.4rem;
}

label {
  display: flex;
  align-items: center;
  gap: 0.3rem;
  color: var(--muted-foreground);
}

input {
  width: 3.8rem;
  height: 2rem;
  min-height: 0;
  padding: 0 0.2rem 0 0.5rem;
}

.summary {
  margin: 0.35rem 0 0.5rem;
}

.supposing {
  color: var(--hidden);
}

.recipes {
  display: grid;
  grid-template-columns: repeat(auto-fit, minmax(min(17rem, 100%), 1fr));
  gap: 0.75rem;
  align-items: start;
}

.recipe {
  padding: 0.4rem;
  border: 1px solid var(--border);
  border-radius: 8px;
  background: var(--card);
}

h3 {
  margin: 0 0.35rem 0.2rem;
  color: var(--muted-foreground);
  font-size: 0.85rem;
}

ol {
  display: grid;
  gap: 1px;
  margin: 0;
  padding: 0;
  list-style: none;
}

li {
  display: flex;
  align-items: center;
  gap: 0.4rem;
  margin: 0;
  padding: 0.2rem 0.35rem 0.2rem calc(0.35rem + min(var(--depth, 0), 5) * 0.8rem);
  border-radius: 4px;
  line-height: 1.15;
}

li.differs {
  background: color-mix(in srgb, var(--primary) 15%, transparent);
}

.part {
  flex: 1;
  min-width: 0;
}

strong {
  font-weight: 500;
}

small {
  color: var(--muted-foreground);
  font-size: 0.8rem;
  font-weight: 400;
}

code {
  padding: 0;
  background: none;
  font-size: 0.8rem;
  white-space: nowrap;
}

.swatch {
  display: grid;
  flex: none;
  width: 1.1rem;
  height: 1.1rem;
  border-radius: 3px;
  box-shadow: 0 0 0 1px #ffffff30;
  overflow: hidden;
}

.swatch.open {
  border: 1px dashed var(--muted-foreground);
  box-shadow: none;
}
