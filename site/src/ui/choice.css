.choice { display: grid; grid-template-columns: 1fr 1fr; gap: 10px }

.half-1 { --half: #0f7b6c }
.half-2 { --half: #7b3fa0 }

.option {
  display: grid;
  grid-template-columns: 1fr;
  align-content: start;
  justify-items: start;
  gap: 4px;
  height: auto;
  padding: 10px 12px;
  border: 2px solid var(--half);
  border-radius: 12px;
  background: var(--sheet);
  text-align: start;
  white-space: normal;
  cursor: pointer;
}

.option:disabled { opacity: 1; color: inherit; cursor: default }
.option.picked { background: color-mix(in srgb, var(--half) 12%, var(--sheet)) }

.option.hinted { box-shadow: 0 0 0 3px var(--half) }

.title { font-size: 1.05rem; font-weight: 700 }

.title b {
  display: inline-grid;
  place-items: center;
  width: 1.5em;
  height: 1.5em;
  border-radius: 50%;
  color: white;
  background: var(--half);
}

.outcome { display: grid }
.outcome small { color: var(--muted-foreground) }
.pair { display: grid; grid-template-columns: 4.2em auto; margin-bottom: 4px }
.figure { color: var(--farmer); font-weight: 700; white-space: nowrap }
.play-left { font-size: 0.85rem; line-height: 1.3 }
.play-left.final { font-weight: 700 }

@media (max-width: 480px) {
  .choice { gap: 8px }
  .option { gap: 2px; padding: 5px 8px; font-size: 0.875rem; line-height: 1.2 }
  .title { font-size: 0.95rem }
  .pair { margin-bottom: 2px }
  .play-left { font-size: 0.8rem; line-height: 1.2 }
}
