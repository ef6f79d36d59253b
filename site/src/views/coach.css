.notice, .advice {
  border-radius: 14px;
  background: var(--cream);
  box-shadow: 0 4px 18px #0006;
  color: var(--ink);
}

.notice { grid-area: scene; place-self: end start; z-index: 1; margin: 14px; display: grid; gap: 6px; max-width: 310px; padding: 14px 16px }
h2 { margin: 0; font-size: 1.3rem; font-weight: 800 }
p { margin: 0 }
.call { font-weight: 700; color: #11655f }

/* Most races run toward the bottom of the screen, so advice at the top hides less of the way. */
.advice { position: absolute; inset: 14px 14px auto; width: fit-content; margin-left: auto; padding: 8px 16px; font-weight: 600; text-align: center }
.low { inset: auto 14px 14px }

/* An outlet can be partly under it. */
.advice { pointer-events: none }

/* Advice above (see style.css). It fills the row that stage.css makes. */
@media (max-width: 760px), (max-height: 520px) {
  .notice { margin: 6px; gap: 2px; max-width: 230px; padding: 8px 10px; font-size: 0.78rem }
  h2 { font-size: 1rem }

  /* Before the race, the welcome's sentence on the load borrows the advice's place. */
  .load { position: absolute; background: var(--cream); font-weight: 600; text-align: center }
  .advice, .load { inset: 0 0 auto; min-height: var(--advice-height); display: grid; place-items: center; width: auto; padding: 0 8px; border-radius: 10px; box-shadow: none; font-size: 0.75rem; line-height: 1.2 }
}
