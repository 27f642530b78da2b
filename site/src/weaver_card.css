/* app.css changes some of this in small windows. */
.weaver {
  --ring-foreground: var(--background);
  --ring: var(--weaver);
  display: grid;
  gap: 1px;
  padding: 6px 10px 4px;
  border-radius: 10px;
  background: var(--card);
  color: var(--muted-foreground);
  font-size: 0.8rem;
}

.who { display: flex; align-items: center; gap: 6px; margin-bottom: 2px }
.who strong { flex: 1; color: var(--weaver); font: 700 1.1rem var(--font-heading) }
.who select { width: 5.2rem; min-height: 28px; padding-block: 0; font-size: 0.8rem }

label { color: inherit; font: inherit }

.dial { grid-template-columns: 2.2rem minmax(0, 1fr) 1rem; align-items: center; gap: 5px }
.dial > :global(*) { grid-area: auto }
.dial :global(input) { width: 100%; height: 24px; min-height: 0; margin: 0 }
.dial span { color: var(--foreground); font-variant-numeric: tabular-nums; text-align: end }
.lob { padding-block: 3px }
