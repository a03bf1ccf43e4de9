/* layouts.css changes these to suit the window. */

.tray { grid-area: tray; display: flex; flex-wrap: wrap; align-items: center; gap: 2px; min-height: 2.75rem }
.tray small { color: var(--muted-foreground); font-size: 0.95rem }

.rubbing {
  max-width: 100%;
  overflow: hidden;
  padding: 0.15rem 0.5rem;
  border-radius: 0.3rem;
  background: var(--paper);
  color: var(--ink);
  font-size: 1.35rem;
  text-overflow: ellipsis;
}

.rubbing.held { background: #b5dcf7 }
.rubbing:last-of-type { margin-right: 0.6rem }

.commands { grid-area: commands; display: flex; flex-wrap: wrap; gap: 0.5rem }
.commands [aria-pressed="true"] { background: #b5dcf7; color: var(--ink) }
