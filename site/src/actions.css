/* app.css changes some of this in small windows. */
footer { grid-area: actions; display: flex; gap: 4px; padding: 10px 20px; border-top: 1px solid var(--border) }
.primary { margin-left: auto }
