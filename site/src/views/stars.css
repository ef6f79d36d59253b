.stars { color: #8b99a6; letter-spacing: 0.05em }
.earned { color: #f0a500 }

/* The chosen launderette keeps its own background, where gray and gold are faint. */
@media (forced-colors: active) {
  .stars, .earned { color: inherit }
}
