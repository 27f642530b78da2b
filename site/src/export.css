.export { width: min(66rem, 94vw, max(125dvh, 36rem)); max-width: none }
h2 { margin: 0; font: 700 1.4rem var(--font-heading) }
p { margin: 2px 0 12px }
.row { margin-top: 14px }

/* The zoom buttons lie on the cloth, where a faded one would be lost. */
.export :global(button:is(:disabled, [aria-disabled="true"])) { color: var(--input); opacity: 1 }
