.kind-switch {
  gap: 0.35em;
  height: auto;
  min-height: 24px;
  padding: 0 0.55em;
  border: 1px solid var(--rule);
  background: var(--sheet);
  font: inherit;
  vertical-align: baseline;
}

.kind-switch:not([aria-disabled="true"]):hover { border-color: currentColor }
