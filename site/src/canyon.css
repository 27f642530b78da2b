.gorge, .notices { --drawing-width: min(100%, max(94dvh, 20rem)); grid-area: 1 / 1 }
.gorge { overflow: hidden auto; background: #e4b27e; scrollbar-color: #8d4a38 #e4b27e }

/* The land runs on past the drawing's sides, to fill a wide window. */
.layers { display: grid; width: var(--drawing-width); margin: auto; overflow: visible clip }
.layers > svg { grid-area: 1 / 1; width: 100%; overflow: visible; will-change: transform }

.land, .gorge { transition: filter 0.5s, background-color 0.5s }
.dimmed { filter: brightness(0.75) }
.gorge:has(.dimmed) { background: color-mix(in srgb, #e4b27e 75%, black) }

/* A finger that goes sideways follows the thread, and one that goes up or down scrolls. */
.weaving { z-index: 1; outline: none; touch-action: pan-y pinch-zoom; user-select: none }

/* The drawing is far taller than the window, so its ring goes round the part that's in view. It's
   pale between two dark lines, to show on the sand and in the depths alike. It lies under
   the weavers' layer, so that it covers no name or tag. */
.focus-ring { z-index: 0; grid-area: 1 / 1; margin: 1px; border-radius: 12px; pointer-events: none }

.gorge:has(:focus-visible) + .focus-ring {
  outline: 3px solid var(--foreground);
  outline-offset: -5px;
  box-shadow: inset 0 0 0 7px var(--background);
}

.notices { z-index: 1; display: grid; place-self: end center; justify-items: center; gap: 6px; margin: 10px; pointer-events: none }
.notices button { border-radius: 1rem; background: var(--card); pointer-events: auto }
.above { align-self: start }
.above p { margin: 0; padding: 6px 14px; border-radius: 1rem; background: var(--foreground); color: var(--background); font-size: 0.85rem; text-align: center }

/* They keep between the rims, where no name can scroll under them. */
.notices { max-width: calc(0.68 * var(--drawing-width)) }

@media (prefers-reduced-motion: no-preference) {
  .gorge { scroll-behavior: smooth }
}
