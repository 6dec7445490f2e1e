.primer {
  display: grid;
  gap: 12px;
  min-height: 0;
  margin: 0;
  padding: 14px;
  border: 1px solid var(--rule);
  border-radius: 12px;
  background: var(--sheet);
  list-style: none;
}

:global(.panel) > .primer { min-height: 4rem; overflow-y: auto }

.primer li { display: grid; grid-template-columns: 1.6rem 1fr; gap: 12px; margin: 0; line-height: 1.4 }
.primer :global(svg) { width: 1.6rem; height: 1.6rem; margin-top: 0.4rem; color: var(--primary-text) }
.primer b { display: block }

.help { width: min(42rem, 100vw - 2rem); max-width: none }
.help h2 { outline: none }
.help :global(dl.shortcuts) { display: block; columns: 10rem; column-gap: 1.5rem }
