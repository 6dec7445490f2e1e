.ledger {
  flex: 0 1 auto;
  min-height: 5.5rem;
  max-height: 26rem;
  border: 1px solid var(--rule);
  border-radius: 10px;
  background: var(--sheet);
}

.ledger :global(:is(td, th)) { height: 1.9rem; padding-block: 0; white-space: nowrap }
.ledger :global(td) { padding-inline: 8px }

.nobody { --farmer: #969868 }
.takings small { color: var(--muted-foreground) }
.takings b { color: var(--farmer) }
