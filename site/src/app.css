/* The page's frame, and then all that changes with the window's size. */

/* The settings always have room for a weaver's card. If the window hasn't, the page scrolls. */
main {
  --least-panel: 12.5rem;
  display: grid;
  grid-template:
    "stage title" auto
    "stage panel" minmax(var(--least-panel), 1fr)
    "stage actions" auto
    / minmax(14.5rem, 1fr) minmax(0, 27rem);
  min-height: 100dvh;
}

header { grid-area: title; padding: 10px 20px 6px }
h1 { margin: 0; font: 700 1.6rem/1.15 var(--font-heading) }
h1 em { color: #f3b73c; font-weight: 400 }
header p { margin: 4px 0 0; color: var(--muted-foreground); font-size: 0.85rem }

.stage {
  grid-area: stage;
  display: grid;
  grid-template: minmax(0, 1fr) auto / minmax(0, 1fr);
  position: sticky;
  top: 0;
  height: 100dvh;
}

/* There are two layouts. Above, the canyon is beside the settings. In the other it's stacked on them.
   The rest of the blocks below tighten either one, and several can apply at once.

   A query can't use a variable, so these have to be changed together by hand:
   - 14.5rem is the canyon's least width, and 27rem the settings' full width, in main's columns.
   - 41.5rem is their sum, so in less the settings beside the canyon are squeezed.
   - 34.5rem is 14.5rem and 20rem, the least that the settings can have, so in less they're stacked.
   - test/small_windows.py lists every size that's in a query, and tries both sides of it. */

/* Stacked. The canyon stays in view while the settings scroll under it. It gives up some of its
   height before the page has to scroll. The title and the buttons take 6rem. */
@media (max-width: 52rem) and (orientation: portrait), (max-width: 34.5rem) {
  main { grid-template: "title" auto "stage" auto "panel" minmax(var(--least-panel), 1fr) "actions" auto / minmax(0, 1fr) }

  .stage {
    --least-stage: min(14rem, 100dvh - 2.5rem);
    position: static;
    height: clamp(var(--least-stage), 100dvh - 6rem - var(--least-panel), 54dvh);
  }

  /* A finger's controls can take two lines. */
  @media (pointer: coarse) {
    .stage { min-height: 11rem }
  }
}

/* A short title, wherever the page is stacked, the settings are squeezed, or the window is low. */
@media (max-width: 52rem) and (orientation: portrait), (max-width: 41.5rem), (max-height: 24rem) {
  header { padding: 8px 20px }
  h1 { font-size: 1.2rem }
  header p { display: none }
}

/* Narrow settings, which are stacked on a phone, or squeezed beside the canyon. */
@media (max-width: 27rem), (34.5rem < width <= 41.5rem) and (orientation: landscape) {
  main > :global(aside) { --side: 8px }
  main :global(.tally) { gap: 4px }
  main :global(.tally span) { padding-inline: 7px }
  main :global(.who) { gap: 4px }
  main :global(.who strong) { font-size: 1rem }
  main > :global(footer) { gap: 0; padding: 6px 10px }
  main > :global(footer .ghost span) { display: none }
}

/* A tight bar under the canyon. */
@media (max-width: 60rem) {
  .stage :global(.transport) { gap: 4px 8px; padding: 4px 8px }
  .stage :global(.count) { display: none }
}

/* A phone's bar. The slider goes back to the start too, and needs the room. */
@media (max-width: 27rem) {
  .stage :global(.restart) { display: none }
}

/* A low window, as when a phone's keyboard is up. The tabs scroll away, so they need no room. */
@media (max-height: 30rem) {
  main { --least-panel: 10.5rem }
  main :global(.topics) { position: static }
  main > :global(aside) { scroll-padding-top: 0 }
}

/* The lowest windows. With no room to scroll by themselves, the settings scroll with the page. */
@media (max-height: 17rem) {
  main > :global(aside) { overflow-y: visible; contain: none }
  main :global(.topic *) { scroll-margin-bottom: 2.75rem }
  main :global(.toasts) { --toasts-inset: auto 1rem 3.5rem auto }

  /* A hint would cover the canyon. A screen reader still has it. */
  .stage :global(.hint) { position: absolute; opacity: 0 }
}
