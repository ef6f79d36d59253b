svg { display: block; width: 100%; border-radius: 16px; cursor: grab; touch-action: none }
svg:active { cursor: grabbing }
text { fill: var(--ink); font-weight: 800; text-anchor: middle; dominant-baseline: central }

.band path { fill: none; stroke-width: 28; opacity: 0.35; transition: opacity 0.12s, stroke-width 0.12s }
.band text { font-size: 13px }
.band.chosen path { stroke-width: 34; opacity: 1 }
.band.chosen text { fill: #fff }

.rim { fill: #c3d0d8; stroke: var(--ink); stroke-width: 2.5 }
.knurl { fill: none; stroke: #8b99a6; stroke-width: 6; stroke-dasharray: 3 6.425 }
.needle { fill: var(--ink); stroke: var(--ink); stroke-width: 2; stroke-linejoin: round }
.cap { fill: #fff; stroke: var(--ink); stroke-width: 1.5 }

.rpm { font-size: 36px }
.unit { font-size: 11px; font-weight: 500 }
.doing { font-size: 12px }

/* A contrast theme takes away the panel's cream, and leaves a drawing's own colors alone. */
@media (forced-colors: active) {
  .band path { opacity: 1 }
  .band.chosen path { stroke-width: 36 }
  .band text, .band.chosen text, .needle { fill: CanvasText; stroke: Canvas; stroke-width: 4; stroke-linejoin: round; paint-order: stroke }
}
