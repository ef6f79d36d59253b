@import "stet/look";

@palette { color: #17807a }

:root {
  --font-sans: ui-rounded, system-ui, sans-serif;
  --radius: 12px;
  --ink: #21303f;
  --night: #13222f;
  --cream: #f8f2e3;
  --yellow: #ffcf4d;
}

body { background: var(--night) }

main {
  display: grid;
  grid-template: "top top" auto "stage panel" minmax(0, 1fr) / minmax(0, 1fr) auto;
  gap: 10px 12px;
  height: 100dvh;
  padding: 10px 14px 14px;
  background: var(--night);
  outline: none;
}

kbd.shortcut kbd {
  border: 1.5px solid #21303f80;
  border-radius: 5px;
  background: #fff;
  color: var(--ink);
  font-weight: 700;
}

dialog { border-radius: 20px; background: var(--cream); color: var(--ink) }

/* The layout changes for a phone in three ways. A style sheet can't name a media query, so each one
   is written out in two sheets, under its name here. Those two must agree, and app.tests checks
   that they do.

   Stacked: at most 760 wide, and portrait. The controls go below the scene, and the launderettes
   below the title. Only an upright window has the height for that. Here and in top_bar.css.

   Compact: stacked, or at most 520 high. The controls take two columns, and the gaps shrink, to
   save height. Here and in panel.css.

   Advice above: at most 760 wide, or at most 520 high. The advice gets a row of its own. This one
   leaves out "portrait", since a narrow window has a small scene whichever way up it is. In
   stage.css and coach.css.

   Any other query on a size only makes its own sheet's part fit, and says why. */

/* Compact. */
@media (max-width: 760px) and (orientation: portrait), (max-height: 520px) {
  main { gap: 6px; padding: 6px }
}

/* Stacked. */
@media (max-width: 760px) and (orientation: portrait) {
  main { grid-template: "top" auto "stage" minmax(0, 1fr) "panel" auto / minmax(0, 1fr) }
}

dialog footer button { height: 44px; padding-inline: 18px; border: 2px solid var(--ink); font-weight: 700 }
