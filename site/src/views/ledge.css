.ledge {
  display: flex;
  align-items: center;
  justify-content: center;
  gap: 0.35rem;
  min-height: 4rem;
  padding: 0.2rem 0.5rem 0.8rem;
  color: var(--paper);
  font: 1.15rem/1.2 var(--font-heading);
  text-align: center;
  text-wrap: balance;
}

@media (max-width: 58rem) {
  .ledge { min-height: 3.6rem; font-size: 1rem }
}
