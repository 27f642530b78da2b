.patterns { display: grid; grid-template-columns: repeat(6, minmax(0, 1fr)); gap: 10px; padding-top: 4px }
.pattern { display: grid; grid-template-columns: minmax(0, 1fr); justify-items: center; gap: 6px; color: var(--muted-foreground); font-size: 0.72rem }
svg { width: 100%; height: auto; border-radius: 8px }

.pattern:hover, [aria-pressed="true"] { color: var(--foreground) }
[aria-pressed="true"] svg { box-shadow: var(--chosen) }
