/* app.css changes some of this in small windows. */
aside {
  --side: 20px;
  grid-area: panel;
  display: grid;
  grid-template: max-content max-content 1fr max-content / minmax(0, 1fr);
  overflow-y: auto;
  contain: size;
  scroll-padding-block: 3rem;
}

aside > :global(*) { padding-inline: var(--side) }
.topic { padding-block: 6px 0 }
section { display: grid; gap: 4px }

/* The tabs stay in view while the rest scrolls, and so does the tally while a slider can change it. */
.topics, aside:has(.weavers) .tally { position: sticky; z-index: 1; background: var(--background) }
.topics { top: 0 }
.topics :global([role="tab"]) { min-height: 2.25rem }
.tally { bottom: 0; padding-block: 5px }

h2 { margin: 0; font: 600 0.85rem var(--font-sans) }
h2 small { margin-left: 8px; color: var(--muted-foreground); font-size: 0.75rem; font-weight: 400 }
section p { margin: 0; color: var(--muted-foreground); font-size: 0.75rem }

.weavers { display: grid; grid-template-columns: repeat(auto-fit, minmax(max(9.75rem, 40%), 1fr)); gap: 6px }
.route { margin: 0; color: var(--muted-foreground); font-size: 0.8rem; text-align: center }

.setting { display: flex; flex-wrap: wrap; align-items: center; gap: 8px }
section > .setting { padding-top: 6px }
.setting h2 { flex: 1 }

.dyes { display: flex; gap: 0; width: 42px; height: 28px; overflow: hidden; border-radius: 6px }
.dyes span { flex: 1; height: 100% }
.dyes[aria-pressed="true"] { box-shadow: var(--chosen) }

.tally span { padding: 3px 10px; border-radius: 1rem; background: var(--card); font-size: 0.8rem }
