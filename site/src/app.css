/* The settings always have room for a weaver's card. If the window hasn't, the page scrolls. */
main {
  --least-panel: 12.5rem;
  display: grid;
  grid-template:
    "stage title" auto
    "stage panel" minmax(var(--least-panel), 1fr)
    "stage actions" auto
    / minmax(14.5rem, 1fr) minmax(0, 27rem);
  min-height: 100dvh;
}

header { grid-area: title; padding: 10px 20px 6px }
h1 { margin: 0; font: 700 1.6rem/1.15 var(--font-heading) }
h1 em { color: #f3b73c; font-weight: 400 }
header p { margin: 4px 0 0; color: var(--muted-foreground); font-size: 0.85rem }

.stage {
  grid-area: stage;
  display: grid;
  grid-template: minmax(0, 1fr) auto / minmax(0, 1fr);
  position: sticky;
  top: 0;
  height: 100dvh;
}

/* The tabs scroll away here, so they need no room. */
@media (max-height: 30rem) {
  main { --least-panel: 10.5rem }
}

/* On a phone, the canyon stays in view while the settings scroll under it. It gives up some of its
   height before the page has to scroll. The title and the buttons take 6rem. */
@media (max-width: 52rem) and (orientation: portrait), (max-width: 34.5rem) {
  main { grid-template: "title" auto "stage" auto "panel" minmax(var(--least-panel), 1fr) "actions" auto / minmax(0, 1fr) }

  .stage {
    --least-stage: min(14rem, 100dvh - 2.5rem);
    position: static;
    height: clamp(var(--least-stage), 100dvh - 6rem - var(--least-panel), 54dvh);
  }

  /* A finger's controls can take two lines. */
  @media (pointer: coarse) {
    .stage { min-height: 11rem }
  }
}

@media (max-width: 52rem) and (orientation: portrait), (max-width: 41.5rem), (max-height: 24rem) {
  header { padding: 8px 20px }
  h1 { font-size: 1.2rem }
  header p { display: none }
}
