.panel {
  grid-area: panel;
  display: flex;
  flex-direction: column;
  gap: 10px;
  min-height: 0;
  outline: none;
}

.prompt h2 { margin: 0 0 2px; font-size: 1.4rem }
.prompt p { margin: 0; color: var(--muted-foreground) }
