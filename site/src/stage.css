.stage {
  display: grid;
  grid-template-columns: minmax(0, 4fr) minmax(0, 1fr);
  gap: 0.75rem;
  align-items: start;
}

.easel {
  container-type: inline-size;
  margin: 0;
  padding: 0;
}

/* The zoom buttons go beside the caption, so that they cover no pixel. */
.easel :global(.zoomable) {
  overflow: visible;
}

.easel :global(.zoomable-buttons) {
  inset: calc(100% + 0.25rem) 0 auto auto;
}

.easel :global(.zoomable-buttons button) {
  width: 1.75rem;
  min-width: 0;
  height: 1.75rem;
  min-height: 0;
  padding: 0;
}

.caption {
  display: flex;
  align-items: center;
  min-height: 1.75rem;
  margin: 0.25rem 6.5rem 0 0;
  color: var(--muted-foreground);
  font-size: 0.85rem;
  line-height: 1.2;
}

.supposing {
  margin: 0;
  color: var(--hidden);
}

.picture {
  position: relative;
  width: 100cqw;
  cursor: crosshair;
}

.picture svg {
  position: absolute;
  inset: 0;
  width: 100%;
  height: 100%;
  fill: none;
  stroke-linecap: square;
}

.border-shadow {
  stroke: #12060c;
  stroke-width: 0.5;
}

.border {
  stroke: #ffffff;
  stroke-width: 0.2;
}

.sides {
  display: grid;
  gap: 0.4rem;
  margin: 0;
  padding: 0;
  border: 0;
  box-shadow: none;
  overflow: visible;
}

.sides :global([role="tab"]) {
  display: grid;
  grid-template-columns: minmax(0, 1fr);
  gap: 0.1rem;
  height: auto;
  margin: 0;
  padding: 3px;
  border: 2px solid transparent;
  border-radius: 6px;
  box-shadow: none;
  font-size: 0.85rem;
  text-align: center;
}

.sides :global([role="tab"][aria-selected="true"]) {
  border-color: var(--primary-text);
}

.marker-shadow {
  stroke: #12060c;
  stroke-width: 0.9;
}

.marker {
  stroke: #6ff2ff;
  stroke-width: 0.4;
}

.caption label {
  display: flex;
  align-items: center;
  gap: 0.35rem;
  font-size: inherit;
  font-weight: 400;
}
