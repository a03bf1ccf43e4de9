.selected { fill: #fffdf4d0; stroke: #4a2f14; stroke-width: 2 }
.held { fill: #b5dcf7d0; stroke: #1d4f78; stroke-width: 2 }
.echo { fill: #fffdf459; stroke: #4a2f14b0; stroke-width: 1.5; stroke-dasharray: 5 5 }
.mark { fill: none; stroke: #30343dc0; stroke-width: 1.6; stroke-linecap: round }

/* Each letter moves a moment after the one before it, so that a shove ripples down the stone. */
.letter, .wedge, .mark { transition: translate 0.65s calc(var(--at) * 4ms) var(--shoulder) }
.solved .letter { transition: 1.2s calc(var(--at) * 10ms) cubic-bezier(0.6, 0, 0.2, 1) }

.meaning {
  fill: #2e2013;
  font-size: calc(9px + var(--columns) * 0.55px);
  font-style: italic;
  text-anchor: middle;
  animation: appear 1s 1.6s backwards;
}

:global(.stone.is-narrow) .meaning { font-size: 19px }

.wedge path {
  fill: color-mix(in oklab, var(--rock) 40%, #24170c);
  animation: drive-in 0.6s calc(var(--at) * 4ms) backwards;
}

@keyframes drive-in {
  from { opacity: 0; translate: 0 -44px; scale: 2.4 4 }
  45% { opacity: 1; translate: 0 -8px; scale: 2.4 4 }
}
