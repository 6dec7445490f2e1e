.panel {
  grid-area: panel;
  display: flex;
  flex-direction: column;
  gap: 10px;
  min-height: 0;
  outline: none;
}

/* There's room for two lines of guidance, so that what's below doesn't jump about. */
.prompt { min-height: 4.6rem }
.prompt h2 { margin: 0 0 2px; font: 700 1.45rem / 1.25 var(--font-heading) }
.prompt p { margin: 0; color: var(--muted-foreground) }

.remark p {
  margin: 0;
  padding: 2px 0 2px 10px;
  border-inline-start: 3px solid var(--farmer, #3c8f88);
  font-size: 0.875rem;
  line-height: 1.35;
}

/* When the page scrolls, the buttons come before the long ledger, so that they're in reach. */
@media (max-width: 640px), (max-aspect-ratio: 9 / 8), (max-height: 680px) {
  .panel > :global(:is(.ledger, .primer)) { order: 1 }
}

@media (max-width: 480px) {
  .panel { gap: 6px }
  .prompt { min-height: 3.6rem }
  .prompt h2 { margin: 0; font-size: 1.15rem }
  .prompt p { font-size: 0.8rem; line-height: 1.3 }
}
