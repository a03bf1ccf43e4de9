path { fill: none; stroke-linecap: round; stroke-linejoin: round }

.lip { stroke: #fff; stroke-opacity: 0.6; stroke-width: 6; translate: 0.9px 1.3px }
.groove { stroke: color-mix(in oklab, var(--rock) 22%, #120a04); stroke-width: 6 }

.paint {
  stroke: var(--paint, color-mix(in oklab, var(--rock) 55%, #24170c));
  stroke-width: 4.2;
  translate: 0.6px 0.8px;
  transition: stroke 0.6s;
}
