/* layouts.css changes these to suit the window. */

.bench {
  display: grid;
  grid-template: "portrait remark" "portrait tray" "portrait commands" / 8.75rem minmax(0, 1fr);
  align-items: center;
  gap: 0.5rem 1.5rem;
  padding: 1rem 1.25rem;
  border: 1px solid #ffffff17;
  border-radius: 1rem;
  background: var(--wood);
}

.said { grid-area: remark; align-content: center; min-height: 2.25rem }
.remark { margin: 0; font-size: 1.15rem; font-style: italic; line-height: 1.2 }
.remark strong { font-size: 1.5em; font-style: normal; line-height: 0.9 }
.is-nodding { color: #a6dd8e }
.is-refusing { color: #ff9c85 }

.result { grid-area: tray; display: flex; align-items: center; gap: 0.8rem; min-height: 2.75rem; margin: 0; font-size: 1.7rem }
.result small { font-size: 1.05rem }
.next { grid-area: commands; justify-self: start }
