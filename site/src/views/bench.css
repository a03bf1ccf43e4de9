.bench {
  display: grid;
  grid-template: "portrait remark" "portrait tray" "portrait commands" / 8.75rem minmax(0, 1fr);
  align-items: center;
  gap: 0.5rem 1.5rem;
  padding: 1rem 1.25rem;
  border: 1px solid #ffffff17;
  border-radius: 1rem;
  background: var(--wood);
}

.said { grid-area: remark; align-content: center; min-height: 2.25rem }
.remark { margin: 0; font-size: 1.15rem; font-style: italic; line-height: 1.2 }
.remark strong { font-size: 1.5em; font-style: normal; line-height: 0.9 }
.is-nodding { color: #a6dd8e }
.is-refusing { color: #ff9c85 }

.result { grid-area: tray; display: flex; align-items: center; gap: 0.8rem; min-height: 2.75rem; margin: 0; font-size: 1.7rem }
.result small { font-size: 1.05rem }
.next { grid-area: commands; justify-self: start }

/* The bench stays in reach while a tall stone scrolls behind it. */
@media (width <= 1000px) and (height > 480px) {
  .bench { position: sticky; bottom: 0.4rem }
}

@media (width <= 760px) {
  .bench {
    grid-template: "portrait remark" "tray tray" "commands commands" / 3.5rem minmax(0, 1fr);
    gap: 0.3rem 0.7rem;
    padding: 0.6rem;
  }

  .remark { font-size: 1rem }
}

/* On a phone that's on its side, the tray goes beside the rest, so that the bench can stay in reach. */
@media (640px <= width <= 1000px) and (320px < height <= 540px) {
  .bench {
    position: sticky;
    bottom: 0.4rem;
    grid-template:
      "portrait remark tray" "portrait commands tray"
      / minmax(0, 5rem) minmax(21rem, 2fr) minmax(12rem, 1fr);
    gap: 0.2rem 0.7rem;
    padding: 0.4rem 0.6rem;
  }

  .remark { font-size: 1rem }
}
