@import "stet/look";

@palette { color: #d81b6f }

main.dark {
  --background: #14132f;
  --card: #211f47;
  --popover: #211f47;
  --muted: #211f47;
  --secondary: #34316a;
  --accent: #34316a;
  --border: #34316a;
  --input: #807cb3;
  --foreground: #fbf0d9;
  --muted-foreground: #bdb8d9;
  --chosen: 0 0 0 2px var(--background), 0 0 0 4px var(--foreground);
  --font-heading: "Iowan Old Style", Palatino, Georgia, "Liberation Serif", serif;
}

svg { stroke-linecap: round; stroke-linejoin: round }

/* They keep clear of the buttons and the tally. app.css moves them in the lowest windows. */
.toasts { --toasts-inset: auto 1rem 6rem auto }
