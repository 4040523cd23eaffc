@import "stet/look";

@palette { color: #7c8cff; gray: cool }

:root {
  --font-size: 14px;
  --safe: #5fdc9a;
  --faint: #f5c451;
  --changed: #ff6b9d;
  --hidden: #cfa8ff;
}

.app {
  display: grid;
  grid-template: auto auto minmax(0, 1fr) / minmax(0, 1fr);
  height: 100dvh;
}

.workspace {
  display: grid;
  grid-template-columns: 23rem minmax(0, 1fr) 18rem;
  overflow-wrap: anywhere;
}

.bench {
  display: contents;
}

/* The width is limited so that a large picture doesn't push its explanation out of sight. */
.middle {
  display: grid;
  grid-template-columns: minmax(0, max(40rem, (100dvh - 27rem) * 1.9));
  justify-content: center;
  gap: 0.75rem;
  align-content: start;
  padding: 0.75rem 1rem;
  overflow-y: auto;
}

.layers-panel {
  display: flex;
  flex-direction: column;
  min-height: 0;
  border-right: 1px solid var(--border);
  background: var(--card);
}

.pixels {
  display: block;
  width: 100%;
  aspect-ratio: 3 / 2;
  image-rendering: pixelated;
}

.checkered {
  background: repeating-conic-gradient(#777b8a 0 25%, #868a99 0 50%) 0 0 / 8px 8px;
}

.advice {
  border-left: 1px solid var(--border);
  background: var(--card);
  overflow-y: auto;
}

.panel {
  display: grid;
  gap: 0.5rem;
  padding: 0.75rem 1rem;
}

.panel + .panel {
  border-top: 1px solid var(--border);
}

.panel > p {
  margin: 0;
}

:where(.workspace) h2 {
  margin: 0;
  font-size: 1rem;
}

.choices {
  display: grid;
  gap: 0.3rem;
  margin: 0;
  padding: 0;
  list-style: none;
}

.choice {
  display: grid;
  grid-template-columns: minmax(0, 1fr) auto;
  gap: 0 0.5rem;
  align-items: center;
  width: 100%;
  padding: 0.4rem 0.6rem;
  border: 1px solid var(--border);
  border-radius: 6px;
  line-height: 1.3;
  text-align: start;
}

.choice:hover:enabled {
  background: var(--accent);
}

/* A refused step isn't faded, since its reason has to be read. */
.choice:disabled {
  border-style: dashed;
  color: var(--muted-foreground);
  opacity: 1;
}

.choice[aria-pressed="true"] {
  border-color: var(--primary-text);
  background: color-mix(in srgb, var(--primary) 16%, transparent);
}

.choice small {
  display: block;
  grid-column: 1;
  color: var(--muted-foreground);
}

@media (height < 600px) {
  .layers-panel {
    overflow-y: auto;
  }
}

/* With less room, the advice goes under the picture, and the verdict stays in sight above both. */
@media (width < 1180px) {
  .workspace {
    grid-template-columns: 23rem minmax(0, 1fr);
  }

  .bench {
    display: flex;
    flex-direction: column;
    gap: 0.75rem;
    padding: 0.75rem;
    overflow-y: auto;
    scroll-padding-top: 9rem;
  }

  .middle {
    display: contents;
  }

  .advice {
    border: 1px solid var(--border);
    border-radius: 8px;
    overflow: visible;
  }
}

@media (width < 860px) {
  html {
    scroll-padding-top: 9rem;
  }

  .app {
    display: flex;
    flex-direction: column;
    height: auto;
  }

  .workspace {
    display: flex;
    flex-direction: column;
    gap: 0.75rem;
    padding: 0.75rem;
  }

  .bench {
    display: contents;
  }

  .layers-panel,
  .advice {
    order: 1;
    border: 1px solid var(--border);
    border-radius: 8px;
  }
}

/* Here the verdict scrolls away, so nothing has to keep clear of it. */
@media (height < 480px) {
  html,
  .bench {
    scroll-padding-top: 0;
  }
}
