.ledger {
  flex: 0 1 auto;
  min-height: 4rem;
  margin: 0;
  padding: 0;
  max-height: 26rem;
  border: 1px solid var(--rule);
  border-radius: 10px;
  background: var(--sheet);
}

.ledger :global(:is(td, th)) { height: 1.9rem; padding-block: 0; white-space: nowrap }
.ledger :global(td) { padding-inline: 8px }
.ledger :global(td:first-child) { color: var(--muted-foreground) }

.nobody { --farmer: #969868 }
.takings small { color: var(--muted-foreground) }
.takings b { color: var(--farmer) }
