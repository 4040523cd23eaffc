.choice:has(.first-wrong) {
  box-shadow: inset 3px 0 var(--changed);
}

.first-wrong {
  grid-column: 1;
  color: var(--changed);
  font-size: 0.85rem;
}
