.settings {
  grid-template-columns: 1fr 1fr;
  gap: 0.4rem 0.75rem;
  padding-block: 0.5rem;
  border-top: 1px solid var(--border);
}

header {
  display: flex;
  grid-column: 1 / -1;
  align-items: center;
  justify-content: space-between;
  min-height: 2.2rem;
}

label {
  display: flex;
  align-items: center;
  gap: 0.5rem;
  color: var(--muted-foreground);
  font-weight: 400;
}

select,
input {
  flex: 1;
  min-width: 0;
}

.opacity {
  grid-column: 1 / -1;
}

output {
  width: 2.6rem;
  color: var(--foreground);
  text-align: end;
}
