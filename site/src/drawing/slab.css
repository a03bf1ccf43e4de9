svg {
  display: block;
  width: 100%;
  filter:
    drop-shadow(3px 8px 0 color-mix(in oklab, var(--rock) 42%, #120a04))
    drop-shadow(8px 18px 18px #0009);
  will-change: transform;
}

.rock { fill: var(--rock) }
.crack { fill: none; stroke: #2a1a0c; stroke-opacity: 0.3; stroke-width: 1.2 }

.emblem {
  color: color-mix(in oklab, var(--rock) 52%, #24170c);
  filter: drop-shadow(0.8px 1.1px 0 #fff9);
}

.emblem > path { stroke: currentColor; stroke-width: 2.5; stroke-linecap: round }
