@import "stet/look";

@palette { color: #17807a }

:root {
  --font-sans: ui-rounded, system-ui, sans-serif;
  --radius: 12px;
  --ink: #21303f;
  --night: #13222f;
  --cream: #f8f2e3;
  --yellow: #ffcf4d;
}

body { background: var(--night) }

main {
  display: grid;
  grid-template: "top top" auto "stage panel" minmax(0, 1fr) / minmax(0, 1fr) auto;
  gap: 10px 12px;
  height: 100dvh;
  padding: 10px 14px 14px;
  background: var(--night);
  outline: none;
}

kbd.shortcut kbd {
  border: 1.5px solid #21303f80;
  border-radius: 5px;
  background: #fff;
  color: var(--ink);
  font-weight: 700;
}

dialog { border-radius: 20px; background: var(--cream); color: var(--ink) }

@media (max-width: 760px) and (orientation: portrait), (max-height: 520px) {
  main { gap: 6px; padding: 6px }
}

@media (max-width: 760px) and (orientation: portrait) {
  main { grid-template: "top" auto "stage" minmax(0, 1fr) "panel" auto / minmax(0, 1fr) }
}

dialog footer button { height: 44px; padding-inline: 18px; border: 2px solid var(--ink); font-weight: 700 }
