.stage { --advice-height: 2rem; grid-area: stage; position: relative; display: grid; grid-template: "scene" minmax(0, 1fr) / minmax(0, 1fr); overflow: hidden }

canvas {
  grid-area: scene;
  position: absolute;
  width: 100%;
  height: 100%;
  border-radius: 18px;
  background: radial-gradient(ellipse at 50% 40%, #2f5468, #1b3142);
}

/* A finger that slips off an outlet mustn't start a scroll or a zoom, which would take the knob's too. */
canvas.racing { touch-action: none }

/* Advice above (see style.css). Its row never changes height, so the scene can't jump. */
@media (max-width: 760px), (max-height: 520px) {
  .stage { grid-template: "." var(--advice-height) "scene" minmax(0, 1fr) / minmax(0, 1fr); gap: 3px }
}

/* The controls leave this stage so narrow that the advice takes more lines. */
@media (max-width: 660px) and (orientation: landscape) {
  .stage { --advice-height: 3.7rem }
}
