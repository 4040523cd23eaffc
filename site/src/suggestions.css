header {
  display: flex;
  align-items: center;
  justify-content: space-between;
  min-height: 1.9rem;
}

.saving {
  color: var(--safe);
  font-size: 0.85rem;
  font-weight: 600;
}
