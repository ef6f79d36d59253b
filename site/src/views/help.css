.help { width: 700px; max-width: calc(100vw - 20px) }
h2 { font-size: 1.5rem; font-weight: 800; outline: none }

.columns { --column-width: 15rem; --gap: 32px }
.gaits { display: grid; grid-template-columns: auto 1fr; align-items: center; gap: 10px 12px }
dt { padding: 4px 12px; border-radius: 14px; color: #fff; font-weight: 800; text-align: center; forced-color-adjust: none }
dd { margin: 0 }

/* A phone has no room to spare, but a window that's only narrow may well have a keyboard. */
@media (max-width: 760px) and (pointer: coarse) {
  .keys { display: none }
}

@media (forced-colors: active) {
  dt { color: #000 }
}
