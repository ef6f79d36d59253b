.notice, .advice {
  position: absolute;
  bottom: 14px;
  border-radius: 14px;
  background: var(--cream);
  box-shadow: 0 4px 18px #0006;
  color: var(--ink);
}

.notice { left: 14px; display: grid; gap: 6px; max-width: 310px; padding: 14px 16px }
h2 { margin: 0; font-size: 1.3rem; font-weight: 800 }
p { margin: 0 }
.call { font-weight: 700; color: #11655f }

.advice { inset-inline: 14px; width: fit-content; margin: auto; padding: 8px 16px; font-weight: 600; text-align: center }
