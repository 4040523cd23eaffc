.alert {
  margin: 0;
  border-radius: 0;
}

/* Here the whole page scrolls, so the top of it is usually out of sight. */
@media (width < 860px) {
  .notice {
    position: sticky;
    bottom: 0;
    z-index: 3;
    order: 1;
    background: var(--background);
  }
}
