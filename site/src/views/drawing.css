.drawing {
  color-scheme: dark;
  print-color-adjust: exact;
  display: block;
  width: 100%;
  background: radial-gradient(120% 140% at 20% 30%, #16303c, #0a141b);
  border-radius: var(--radius);
}

polyline { fill: none; stroke-linejoin: round }

.axis { stroke: #6f8c99; stroke-dasharray: 14 4 2 4; opacity: 0.6 }
.glass { fill: #8fd3f0; fill-opacity: 0.2; stroke: #8fd3f0; stroke-opacity: 0.55 }
.ray { stroke: #ffe9a6; stroke-opacity: 0.6 }
.focal-plane { stroke: #a9c1cc }
.focus { fill: #fff8dc; filter: drop-shadow(0 0 6px #ffd84d) }
.caption { fill: #a9c1cc; font-size: 13px; text-anchor: end; paint-order: stroke; stroke: #0c1820; stroke-width: 5 }

.face { color: var(--standing) }
.curve { stroke: currentColor; stroke-width: 2; transition: stroke 0.4s }
.leader { stroke: currentColor; stroke-opacity: 0.35 }
.marker { fill: #0d1b23; stroke: currentColor; stroke-width: 1.5; transition: stroke 0.4s }

.face[data-standing="free"] { cursor: pointer }
.highlighted .curve { stroke-width: 4; filter: drop-shadow(0 0 5px currentColor) }
.highlighted .marker { fill: currentColor }
.face.highlighted text { fill: #0d1b23 }

.face text {
  fill: currentColor;
  font-size: 13px;
  font-weight: 600;
  text-anchor: middle;
  dominant-baseline: central;
}

/* The picture shrinks on a phone, so its lettering grows to stay legible. */
@media (max-width: 40rem) {
  .marker { r: 20px }
  .face text, .caption { font-size: 23px }
}
