.toolbar { display: flex; flex-wrap: wrap; gap: 6px; margin-top: auto }
.toolbar button { flex: 1 1 auto; padding-inline: 6px }
.toolbar button:not(.primary) { border: 1px solid var(--rule); background: var(--sheet) }
.toolbar button:not(.primary, :disabled):hover { border-color: currentColor }
