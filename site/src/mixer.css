.mixer { display: grid; gap: 4px; padding-block: 6px }
.mixer > button { justify-self: start; margin: 0 0 6px calc(3rem + 6px) }

/* A refusal has room kept for it, so that nothing moves when one appears. */
.pot { display: grid; grid-template-columns: 3rem 2.5rem 5.4rem minmax(0, 1fr); align-items: start; gap: 6px }
label, #in-use { font-size: 0.8rem; line-height: 2rem }
input { width: 100%; height: 2rem; min-height: 0 }
.hex { padding: 0 8px; font-family: ui-monospace, monospace }
.unused label, .unused .hex { color: var(--muted-foreground) }
.unused input { border-style: dashed }

.segmented { grid-column: span 2; display: grid; grid-auto-flow: column; grid-auto-columns: 1fr; height: 2rem }
.segmented button { min-width: 0; min-height: 0; height: 100%; padding: 0 }

.about { display: grid; align-content: center; min-height: 2rem }
p { margin: 0; color: var(--muted-foreground); font-size: 0.75rem; line-height: 1rem }
.refusal { color: #ffb0a6 }
