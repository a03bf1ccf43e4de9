/* It's a slip of the notebook's paper, so that nobody takes it for something that he said. */
.reasoning { width: fit-content; max-width: 100%; margin: 0; font-size: 0.95rem; line-height: 1.3 }
.reasoning:not(:empty) { margin-top: 0.15rem; padding-inline: 0.4rem; border-radius: 0.2rem; background: var(--paper); color: var(--ink) }
.ancient { font-size: 0.9em; letter-spacing: 0.05em; line-height: 1 }

/* Its room is kept here, or the bench would grow and shrink under a drag as the line came and went. */
@media (width > 1000px) {
  .reasoning { min-height: 1lh; margin-top: 0.15rem }
}

/* The bench lies over the stone here, so long letters are cut short. */
@media (width <= 1000px) {
  .reasoning { display: -webkit-box; -webkit-box-orient: vertical; -webkit-line-clamp: 2; overflow: hidden; font-size: 0.85rem; line-height: 1.2 }

  /* The words after these letters have to stay in view. */
  .midway { display: inline-block; max-width: 7rem; overflow: clip; text-overflow: ellipsis; white-space: nowrap }
}

@media (width <= 1000px) and (height <= 540px) {
  .reasoning { -webkit-line-clamp: 1 }
  .ancient { word-break: break-all }
}
