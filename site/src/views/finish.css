.finish { width: 900px; max-width: calc(100vw - 20px) }

.race { margin: 0; font-weight: 700; text-align: center; color: #11655f }
.race + header { margin-top: 0 }
header { display: grid; justify-items: center; justify-content: center; gap: 2px; font-size: 2.4rem; line-height: 1.15; text-align: center; outline: none }
h2 { margin: 0; font-size: 1.6rem; font-weight: 800 }
header p { margin: 4px 0 0; font-size: 0.95rem }

.walks { display: grid; grid-template-columns: 1fr 1fr; gap: clamp(8px, 2vw, 20px) }
figure { display: grid; grid-row: span 3; grid-template-rows: subgrid; gap: 6px; min-width: 0; margin: 0 }
figcaption { display: flex; justify-content: space-between; align-items: baseline; color: var(--ink); font-size: 1rem }
figcaption b { font-size: 1.4em }
figure p { margin: 0; font-size: 0.85rem }
canvas { width: 100%; border-radius: 8px; box-shadow: 0 0 0 2px var(--ink) }
.nothing { display: grid; grid-row: span 3; place-items: center; margin: 0; padding: 12px 12%; border: 2px dashed #21303f40; border-radius: 8px; text-align: center }

.legend { display: flex; justify-content: center; gap: 18px; padding: 0; list-style: none; font-size: 0.85rem }
.legend li { margin: 0 }
.legend i { display: inline-block; width: 10px; height: 10px; margin-right: 6px; border-radius: 50%; forced-color-adjust: none }

footer { justify-content: center }

/* The finish covers the page, so only its own width matters. This is too narrow for two plans. */
@media (max-width: 520px) {
  header { font-size: 1.7rem }
  h2 { font-size: 1.25rem }
  .walks { grid-template-columns: 1fr }
  figure p, header p { font-size: 0.72rem }
  .finish { padding: 14px }
  .legend { gap: 10px; font-size: 0.72rem; white-space: nowrap }
  footer button { padding-inline: 10px; font-size: 0.85rem }
}
