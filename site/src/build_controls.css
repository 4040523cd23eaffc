.edits {
  display: flex;
  flex-wrap: wrap;
  gap: 0.3rem;
  padding: 0 1rem 0.5rem;
}

.edits button {
  flex: auto;
  padding-inline: 0.5rem;
}

.rectangle {
  display: grid;
  grid-template-columns: repeat(4, minmax(0, 1fr));
  gap: 0.5rem;
}

h2,
p {
  margin: 0;
}
