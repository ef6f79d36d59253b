.panel {
  grid-area: panel;
  display: grid;
  align-content: space-between;
  gap: 12px;
  width: 304px;
  padding: 16px;
  overflow-y: auto;
  border-radius: 18px;
  background: linear-gradient(#fffdf6, #ece4d0);
  color: var(--ink);
  font-variant-numeric: tabular-nums;
  user-select: none;
}

.loads { display: flex; align-items: center; gap: 6px }
.segmented { flex: 1; display: flex; background: #21303f1f }
.segmented button { flex: auto; height: 30px; min-height: 0; padding-inline: 4px; color: var(--ink); font-size: 0.85rem; font-weight: 700 }
.segmented button[aria-pressed="true"] { background: var(--ink); color: var(--cream) }

.display {
  display: grid;
  padding: 10px 16px;
  border-radius: 12px;
  background: var(--night);
  box-shadow: inset 0 2px 8px #000;
  color: #8ff0e4;
  font-family: ui-monospace, monospace;
  text-align: right;
}

[role="timer"] { font-size: 2.7rem; font-weight: 700; line-height: 1.15; text-shadow: 0 0 14px #8ff0e466 }
.targets { display: flex; justify-content: space-between; font-size: 0.8rem; color: #7fb8b4 }

.gauges { display: grid; gap: 12px }
.gauge { display: grid; grid-template-columns: 1fr auto; gap: 3px; font-size: 0.85rem }
.track { grid-column: 1 / -1; height: 10px; overflow: hidden; border-radius: 5px; background: #21303f1f }
.track div { height: 100% }

.keys { font-size: 0.75rem; font-weight: 400 }
.dial .keys { display: flex; justify-content: center; align-items: center; gap: 6px; margin: 0 }

.buttons { display: grid; grid-template-columns: 1fr 1fr; gap: 10px 8px }

.buttons button {
  display: flex;
  justify-content: center;
  align-items: center;
  gap: 7px;
  min-height: 48px;
  border: 2px solid var(--ink);
  border-radius: 12px;
  background: #fff;
  box-shadow: 0 3px 0 var(--ink);
  font-weight: 700;
  white-space: nowrap;
  touch-action: none;
}

.side { text-transform: capitalize }
.buttons button:active, .buttons [aria-pressed="true"] { translate: 0 3px; box-shadow: none }
.buttons button[aria-pressed="true"] { background: var(--yellow) }
.buttons .plug { grid-column: 1 / -1 }
.buttons .plug.lit { background: var(--light) }

/* In one column, the controls need more height than this at their full size. */
@media (max-height: 760px) {
  .panel { gap: 8px; padding: 12px }
  .display { padding: 4px 12px }
  [role="timer"] { font-size: 1.9rem }
  .dial { justify-self: center; width: min(100%, max(30dvh, 100dvh - 430px)) }
  .gauges { gap: 4px }
}

/* Compact (see style.css). The knob is under one thumb and the buttons are under the other. The
   loads are out of their way, since a slip onto one would start the race over. */
@media (max-width: 760px) and (orientation: portrait), (max-height: 520px) {
  .panel {
    grid-template: "dial display" "dial buttons" "gauges gauges" "loads loads" / minmax(0, 1fr) minmax(0, 1fr);
    align-items: center;
    gap: 8px 10px;
    width: auto;
    padding: 10px;
  }

  .dial { grid-area: dial; justify-self: center; width: min(100%, 220px) }
  .loads { grid-area: loads }
  .display { grid-area: display; padding: 4px 8px }
  [role="timer"] { font-size: 1.6rem }
  .targets { font-size: 0.65rem }
  .buttons { grid-area: buttons; font-size: 0.85rem }
  .buttons button { gap: 4px }
  .gauges { grid-area: gauges; grid-template-columns: 1fr 1fr; gap: 10px }
  .keys, .dial .keys { display: none }
}

/* Compact but not stacked, so the two columns stand beside the scene. */
@media (max-height: 520px) and (orientation: landscape) {
  .panel { align-content: space-evenly; width: 360px }
}

/* A small upright phone needs the height for the scene. On its side the controls take none of that,
   so they shrink only when they wouldn't fit. */
@media (max-width: 760px) and (max-height: 715px) and (orientation: portrait), (max-height: 340px) {
  .panel { row-gap: 5px; padding-block: 6px }
  .dial { max-width: 152px }
  .display { padding-block: 1px }
  .buttons { row-gap: 7px }
  .buttons button { height: 40px; min-height: 0 }
  .gauge { gap: 2px; line-height: 1.1 }
  .track { height: 6px }
  .segmented button { height: 26px }
}

/* A contrast theme takes away backgrounds, but these ones mean something. */
@media (forced-colors: active) {
  .track { outline: 1px solid }
  .track div { background: CanvasText !important }
  .buttons button:is([aria-pressed="true"], .lit) { color: var(--ink); forced-color-adjust: none }
}
