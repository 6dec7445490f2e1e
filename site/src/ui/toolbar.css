.toolbar { display: flex; gap: 6px; margin-top: auto }
.toolbar button { flex: 1 1 auto; padding-inline: 6px }
