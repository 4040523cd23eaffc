.outline {
  container-type: inline-size;
  flex: 1;
  min-height: 0;
}

/* A row needs 17rem for its thumbnail, name, badge and eye, and the levels share what's left. */
.outline :global(.tree-row) {
  --step: clamp(0px, (100cqw - 17rem) / var(--deepest), 1rem);
  --indent: calc(0.375rem + var(--depth) * var(--step));
}

.outline :global(.tree-arrow) {
  padding-inline-start: var(--indent);
}

/* The line that shows where a dragged row will land follows suit. */
.outline :global(.tree-row:is(.drop-above, .drop-below))::after {
  inset-inline-start: var(--indent);
}

.outline :global(.tree-row.drop-below[aria-expanded="true"])::after {
  inset-inline-start: calc(var(--indent) + var(--step));
}

.layer {
  display: flex;
  align-items: center;
  gap: 0.5rem;
  min-width: 0;
  white-space: nowrap;
}

.layer.unseen {
  opacity: 0.5;
}

.thumbnail {
  flex: none;
  width: 36px;
  border-radius: 3px;
  image-rendering: auto;
}

/* A name is cut short only once its settings have given up all their room. */
.layer-name {
  overflow: hidden;
  text-overflow: ellipsis;
  white-space: pre;
}

.layer-settings {
  flex: 1;
  overflow: hidden;
  color: var(--muted-foreground);
  font-size: 0.8rem;
  text-overflow: ellipsis;
}

/* Whether a layer is hidden should be plain without pointing at its row. */
.outline :global(.tree-buttons) {
  display: flex;
  visibility: visible;
  opacity: 1;
}

/* These are the layers that the steps on offer would take in. */
.outline :global(.tree-row:has(.reached)) {
  border-radius: 0;
  box-shadow: inset 3px 0 var(--primary-text);
}

.merge-down {
  display: flex;
  justify-content: center;
  border-radius: 999px;
}

.merge-down[aria-pressed="true"] {
  box-shadow: 0 0 0 2px var(--primary-text);
}

.legend {
  display: grid;
  gap: 0.15rem;
  padding: 0.75rem 1rem 0.5rem;
  line-height: 1.3;
}
