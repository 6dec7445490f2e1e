.replay { display: grid; grid-template-columns: 6.5rem 1fr; align-items: center; gap: 12px }
.legend { margin: 0; font-size: 0.875rem; line-height: 1.35 }
