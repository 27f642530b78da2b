.transport { display: flex; align-items: center; gap: 14px; padding: 10px 16px; background: var(--card) }
.buttons { display: flex; gap: 2px }
.play { border-radius: 50%; background: var(--foreground); color: var(--background) }
.transport :global(input) { flex: 1; min-width: 0 }
select { width: auto }
.count { min-width: 3.6rem; font-size: 0.85rem; font-variant-numeric: tabular-nums; text-align: end }

@media (max-width: 60rem) {
  .transport { gap: 8px; padding: 4px 8px }
  .count { display: none }
}

/* The slider goes back to the start too, and needs the room. */
@media (max-width: 27rem) {
  .restart { display: none }
}
