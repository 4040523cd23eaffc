.reach {
  display: flex;
  align-items: center;
  gap: 0.3rem;
}

.reach p {
  margin: 0 auto 0 0;
}
