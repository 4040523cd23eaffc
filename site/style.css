@import "stet/look";
@import "./layout.css";

@palette { color: #7c8cff; gray: cool }

:root {
  --font-size: 14px;
  --safe: #5fdc9a;
  --faint: #f5c451;
  --changed: #ff6b9d;
  --hidden: #cfa8ff;
}

.pixels {
  display: block;
  width: 100%;
  aspect-ratio: 3 / 2;
  image-rendering: pixelated;
}

.checkered {
  background: repeating-conic-gradient(#777b8a 0 25%, #868a99 0 50%) 0 0 / 8px 8px;
}

.panel {
  display: grid;
  gap: 0.5rem;
  padding: 0.75rem 1rem;
}

.panel + .panel {
  border-top: 1px solid var(--border);
}

.panel > p {
  margin: 0;
}

:where(.workspace) h2 {
  margin: 0;
  font-size: 1rem;
}

.choices {
  display: grid;
  gap: 0.3rem;
  margin: 0;
  padding: 0;
  list-style: none;
}

.choice {
  display: grid;
  grid-template-columns: minmax(0, 1fr) auto;
  gap: 0 0.5rem;
  align-items: center;
  width: 100%;
  padding: 0.4rem 0.6rem;
  border: 1px solid var(--border);
  border-radius: 6px;
  line-height: 1.3;
  text-align: start;
}

.choice:hover:enabled {
  background: var(--accent);
}

/* A refused step isn't faded, since its reason has to be read. */
.choice:disabled {
  border-style: dashed;
  color: var(--muted-foreground);
  opacity: 1;
}

.choice[aria-pressed="true"] {
  border-color: var(--primary-text);
  background: color-mix(in srgb, var(--primary) 16%, transparent);
}

.choice small {
  display: block;
  grid-column: 1;
  color: var(--muted-foreground);
}
