aside { grid-area: panel; display: grid; align-content: start; gap: 14px; padding: 4px 20px 16px; overflow-y: auto }
section { display: grid; gap: 8px }

h2 { margin: 0; font: 600 0.85rem var(--font-sans) }
h2 small { margin-left: 8px; color: var(--muted-foreground); font-size: 0.75rem; font-weight: 400 }
hgroup p { margin: 0; color: var(--muted-foreground); font-size: 0.75rem }

.weavers { display: grid; grid-template-columns: repeat(2, minmax(0, 1fr)); gap: 6px }
.route { margin: 0; color: var(--muted-foreground); font-size: 0.8rem; text-align: center }

.setting { display: flex; flex-wrap: wrap; align-items: center; gap: 8px }
.setting h2 { flex: 1 }

.dyes { display: flex; gap: 0; width: 42px; height: 28px; overflow: hidden; border-radius: 6px }
.dyes span { flex: 1; height: 100% }
.dyes[aria-pressed="true"] { box-shadow: var(--chosen) }

.tally span { padding: 3px 10px; border-radius: 1rem; background: var(--card); font-size: 0.8rem }

@media (max-width: 27rem) {
  aside { padding: 8px 8px 16px }
}
