.top-bar {
  display: flex;
  flex-wrap: wrap;
  align-items: center;
  gap: 0.4rem;
  padding: 0.45rem 1rem;
  border-bottom: 1px solid var(--border);
}

h1 {
  display: flex;
  align-items: center;
  gap: 0.5rem;
  width: 22.6rem;
  margin: 0;
  font-size: 1.15rem;
}

.end {
  margin-left: auto;
}

@media (width < 1180px) {
  h1 {
    width: auto;
    margin-right: 0.5rem;
  }

  .ghost span {
    position: absolute;
    clip-path: inset(50%);
    width: 1px;
    overflow: hidden;
  }
}

@media (width < 560px) {
  .top-bar {
    gap: 0.3rem 0;
    padding-inline: 0.75rem;
  }

  h1 {
    margin: 0;
    font-size: 1rem;
  }

  .ghost {
    padding-inline: 0.55rem;
  }

  .segmented {
    order: 1;
    width: 100%;
  }

  .segmented button {
    flex: 1;
  }
}

/* The scenes' buttons give up their padding, and share whatever room their names leave. */
@media (width < 360px) {
  .segmented button {
    flex: auto;
    padding-inline: 0;
  }
}
