.tray { grid-area: tray; display: flex; flex-wrap: wrap; align-items: center; gap: 2px; min-height: 2.75rem }
.tray small { color: var(--muted-foreground); font-size: 0.95rem }

.rubbing {
  max-width: 100%;
  overflow: hidden;
  padding: 0.15rem 0.5rem;
  border-radius: 0.3rem;
  background: var(--paper);
  color: var(--ink);
  font-size: 1.35rem;
  text-overflow: ellipsis;
}

.rubbing.held { background: #b5dcf7 }
.rubbing:last-of-type { margin-right: 0.6rem }

.commands { grid-area: commands; display: flex; flex-wrap: wrap; gap: 0.5rem }
.commands [aria-pressed="true"] { background: #b5dcf7; color: var(--ink) }

/* The bench lies over the stone here, so a long selection is cut short, and a splice has one line. */
@media (width <= 1000px) {
  .rubbing { max-width: calc(100% - 0.6rem); white-space: nowrap }
  .held, .held + .rubbing { max-width: calc(50% - 0.4rem) }
}

@media (width <= 760px) or ((width <= 1000px) and (height <= 540px)) {
  .commands { gap: 0.25rem }
  .commands button { flex: auto; padding-inline: 0.3rem; font-size: 0.95rem }
  .commands :global(svg) { display: none }
  .rubbing { font-size: 1.1rem }
  .tray button { padding-inline: 0.5rem; font-size: 0.95rem }
  .tray small { font-size: 0.85rem }
}

/* On an upright phone, the notebook's line takes the room that the button's own row would need. */
@media (width < 640px) {
  :global(.said:has(.reasoning:not(:empty))) + .tray:has(button) { flex-wrap: nowrap }
  .tray button { flex: none }
}
