footer { grid-area: actions; display: flex; gap: 4px; padding: 10px 20px; border-top: 1px solid var(--border) }
.primary { margin-left: auto }

@media (max-width: 27rem) {
  footer { gap: 0; padding: 6px 10px }
  .ghost span { display: none }
}
