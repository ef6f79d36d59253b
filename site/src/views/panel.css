.panel {
  grid-area: panel;
  display: grid;
  align-content: space-between;
  gap: 12px;
  width: 304px;
  padding: 16px;
  overflow-y: auto;
  border-radius: 18px;
  background: linear-gradient(#fffdf6, #ece4d0);
  color: var(--ink);
  font-variant-numeric: tabular-nums;
  user-select: none;
}

.display {
  display: grid;
  padding: 10px 16px;
  border-radius: 12px;
  background: var(--night);
  box-shadow: inset 0 2px 8px #000;
  color: #8ff0e4;
  font-family: ui-monospace, monospace;
  text-align: right;
}

[role="timer"] { font-size: 2.7rem; font-weight: 700; line-height: 1.15; text-shadow: 0 0 14px #8ff0e466 }

.gauges { display: grid; gap: 12px }
.gauge { display: grid; grid-template-columns: 1fr auto; gap: 3px; font-size: 0.85rem }
.track { grid-column: 1 / -1; height: 10px; overflow: hidden; border-radius: 5px; background: #21303f1f }
.track div { height: 100% }
