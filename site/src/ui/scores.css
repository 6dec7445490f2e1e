.scores {
  grid-area: scores;
  display: grid;
  grid-template-columns: 1fr auto 1fr;
  gap: 10px;
}

.purse, .price {
  display: grid;
  justify-items: center;
  padding: 6px 4px;
  border: 2px solid transparent;
  line-height: 1.25;
  white-space: nowrap;
}

.purse {
  border-color: var(--rule);
  border-radius: 12px;
  color: var(--farmer);
  background: var(--sheet);
  transition: border-color 200ms, box-shadow 200ms;
}

.purse.up {
  border-color: var(--farmer);
  box-shadow: 0 0 0 3px color-mix(in srgb, var(--farmer) 22%, transparent);
}

span { font-weight: 600 }
strong { font: 700 2.1rem / 1.1 var(--font-heading); font-variant-numeric: lining-nums }
small { color: var(--muted-foreground) }

@media (max-width: 480px) {
  .purse, .price { padding-block: 1px; font-size: 0.875rem; line-height: 1.15 }
  strong { font-size: 1.5rem }
}

@media (max-width: 359px) {
  .scores { gap: 2px }
}
