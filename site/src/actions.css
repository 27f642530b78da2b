footer { grid-area: actions; display: flex; gap: 4px; padding: 10px 20px; border-top: 1px solid var(--border) }
.primary { margin-left: auto }

@media (max-width: 27rem), (34.5rem < width <= 41.5rem) and (orientation: landscape) {
  footer { gap: 0; padding: 6px 10px }
  .ghost span { display: none }
}
