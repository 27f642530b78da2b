main {
  display: grid;
  grid-template: "stage title" auto "stage panel" minmax(0, 1fr) "stage actions" auto / minmax(0, 1fr) 27rem;
  height: 100dvh;
}

header { grid-area: title; padding: 10px 20px 6px }
h1 { margin: 0; font: 700 1.6rem/1.15 var(--font-heading) }
h1 em { color: #f3b73c; font-weight: 400 }
header p { margin: 4px 0 0; color: var(--muted-foreground); font-size: 0.85rem }

.stage { grid-area: stage; display: grid; grid-template: minmax(0, 1fr) auto / minmax(0, 1fr) }

/* On a phone, the canyon stays in view while the settings scroll under it. */
@media (max-width: 52rem) and (orientation: portrait), (max-width: 36rem) {
  main { grid-template: "title" auto "stage" 54dvh "panel" minmax(0, 1fr) "actions" auto / minmax(0, 1fr) }
  header { padding: 8px 20px }
  h1 { font-size: 1.2rem }
  header p { display: none }
}
