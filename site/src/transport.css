/* app.css changes some of this in small windows. */
.transport { display: flex; flex-wrap: wrap; justify-content: center; align-items: center; gap: 4px 14px; padding: 10px 16px; background: var(--card) }
.buttons { display: flex; gap: 2px }
.play { border-radius: 50%; background: var(--foreground); color: var(--background) }

/* These go on a line of their own when there's no room beside the buttons. */
.pace { flex: 1; display: flex; align-items: center; gap: inherit }
.pace :global(input) { flex: 1; width: 72px; min-width: 72px }
select { flex: none; width: auto }
.count { min-width: 3.6rem; font-size: 0.85rem; font-variant-numeric: tabular-nums; text-align: end }
