.bench {
  display: grid;
  grid-template: "portrait remark" "portrait tray" "portrait commands" / 8.75rem minmax(0, 1fr);
  align-items: center;
  gap: 0.5rem 1.5rem;
  padding: 1rem 1.25rem;
  border: 1px solid #ffffff17;
  border-radius: 1rem;
  background: var(--wood);
}

.remark { grid-area: remark; align-content: center; min-height: 2.25rem; margin: 0; font-size: 1.15rem; font-style: italic; line-height: 1.2 }
.remark strong { font-size: 1.5em; font-style: normal; line-height: 0.9 }
.is-nodding { color: #a6dd8e }
.is-refusing { color: #ff9c85 }

.tray { grid-area: tray; display: flex; flex-wrap: wrap; align-items: center; gap: 2px; min-height: 2.75rem }
.tray small { color: var(--muted-foreground); font-size: 0.95rem }

.rubbing {
  max-width: 100%;
  overflow: hidden;
  padding: 0.15rem 0.5rem;
  border-radius: 0.3rem;
  background: var(--paper);
  color: var(--ink);
  font-size: 1.35rem;
  text-overflow: ellipsis;
}

.rubbing.held { background: #b5dcf7 }
.rubbing:last-of-type { margin-right: 0.6rem }

.commands { grid-area: commands; display: flex; flex-wrap: wrap; gap: 0.5rem }
