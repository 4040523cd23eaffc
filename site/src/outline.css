.outline {
  flex: 1;
  min-height: 0;
}

.layer {
  display: flex;
  align-items: center;
  gap: 0.5rem;
  min-width: 0;
}

.layer.unseen {
  opacity: 0.5;
}

.thumbnail {
  flex: none;
  width: 36px;
  border-radius: 3px;
  image-rendering: auto;
}

.layer-settings {
  overflow: hidden;
  color: var(--muted-foreground);
  font-size: 0.8rem;
  text-overflow: ellipsis;
}

/* Whether a layer is hidden should be plain without pointing at its row. */
.outline :global(.tree-buttons) {
  display: flex;
  visibility: visible;
  opacity: 1;
}
