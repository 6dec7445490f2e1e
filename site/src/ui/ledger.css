.ledger {
  flex: 0 1 auto;
  min-height: 4rem;
  margin: 0;
  padding: 0;
  max-height: 30rem;
  border: 1px solid var(--rule);
  border-radius: 10px;
  background: var(--sheet);
}

/* The columns give up their spare room before the table scrolls sideways. */
.ledger :global(table) { min-width: 0; table-layout: auto }
.ledger :global(:is(td, th)) { height: 1.9rem; padding: 0 7px; background: var(--sheet); white-space: nowrap }

.nobody { --farmer: #969868 }
.takings small { color: var(--muted-foreground) }
.takings b { color: var(--farmer) }
