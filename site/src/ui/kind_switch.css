.kind-switch {
  gap: 0.35em;
  height: auto;
  min-height: 24px;
  padding: 0 0.55em;
  border: 1px solid var(--rule);
  background: var(--sheet);
  font: inherit;
  vertical-align: baseline;
}

.kind-switch:not([aria-disabled="true"]):hover { border-color: currentColor }

.refusal {
  margin-top: 6px;
  padding-inline-start: 10px;
  border-inline-start: 3px solid var(--primary-text);
  font-size: 0.875rem;
  line-height: 1.35;
  scroll-margin: 5rem;
}

@media (max-width: 480px) {
  .refusal { margin-top: 2px; padding-inline-start: 6px; font-size: 0.8rem; line-height: 1.25 }
}
