.top-bar {
  display: flex;
  flex-wrap: wrap;
  align-items: center;
  gap: 0.4rem;
  padding: 0.45rem 1rem;
  border-bottom: 1px solid var(--border);
}

h1 {
  display: flex;
  align-items: center;
  gap: 0.5rem;
  width: 22.6rem;
  margin: 0;
  font-size: 1.15rem;
}

.end {
  margin-left: auto;
}
