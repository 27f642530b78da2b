.gorge { overflow: hidden auto; background: #e4b27e; scrollbar-color: #8d4a38 #e4b27e }

/* The land runs on past the drawing's sides, to fill a wide window. */
.layers { display: grid; width: min(100%, 94dvh); margin: auto; overflow: visible clip }
.layers > svg { grid-area: 1 / 1; width: 100%; overflow: visible; will-change: transform }

@media (prefers-reduced-motion: no-preference) {
  .gorge { scroll-behavior: smooth }
}
