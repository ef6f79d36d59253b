header { grid-area: top; display: flex; align-items: center; gap: 6px 20px; min-width: 0; color: var(--cream) }
h1 { margin: 0; font-size: 1.45rem; font-weight: 800; font-style: italic; white-space: nowrap; color: var(--yellow) }

nav { flex: 1; display: flex; gap: 4px; padding: 3px; overflow-x: auto; scrollbar-width: thin }
nav button { flex: none; display: grid; width: auto; padding: 4px 12px; border-radius: 10px; font-size: 0.85rem; line-height: 1.2; text-align: center; white-space: nowrap }
nav button:hover { background: #ffffff1a }
nav button[aria-pressed="true"] { background: var(--cream); color: var(--ink) }

.tools { display: flex; gap: 4px }
.tool { display: grid; place-items: center; width: 38px; height: 38px; border-radius: 50%; background: #ffffff14; font-size: 1.05rem }
.tool:hover:enabled { background: #ffffff33 }
.tool:disabled { opacity: 0.35 }

/* Stacked (see style.css). */
@media (max-width: 760px) and (orientation: portrait) {
  header { flex-wrap: wrap; justify-content: space-between; gap: 2px }
  nav { order: 1; flex-basis: 100% }
}

/* At its full size, the bar is too wide for a tablet and too high for a low window. */
@media (max-width: 1060px), (max-height: 520px) {
  h1 { padding-left: 4px; font-size: 1.05rem }
  nav { gap: 0 }
  nav button { flex: 1; align-items: center; grid-template-rows: 1fr auto; padding: 3px 4px; font-size: 0.7rem; white-space: normal }
  .tool { width: 34px; height: 34px }
}

/* A small phone needs the height for the scene, which is under this bar whichever way up it is. */
@media (max-width: 760px) and (max-height: 715px), (max-height: 520px) {
  nav { padding-block: 1px }
  nav button { padding-block: 2px; line-height: 1.1; outline-offset: -1px }
}
