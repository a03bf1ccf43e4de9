/* The stone shrinks to leave room for the bench below it, but never so far that it's hard to read. */
.stone {
  --stone-width: min(100%, max(34rem, (100dvh - 23rem) * var(--aspect)));
  position: relative;
  width: var(--stone-width);

  /* It's centered as if the title and the bench always took 22rem. The bench's real height follows
     the selection, so going by that would move the letters from under the pointer. */
  margin: max(0px, (var(--least-height) - 22rem - var(--stone-width) / var(--aspect)) / 2) auto auto;
}

.prop { position: absolute; top: 0; width: 1px; height: calc(100dvh + var(--scroll)); visibility: hidden }

/* A tall stone fills a phone's screen, so a swipe up or down still has to scroll. */
#inscription {
  position: absolute;
  inset: 0;
  width: 100%;
  outline: none;
  cursor: pointer;
  touch-action: pan-y pinch-zoom;
  user-select: none;
  -webkit-tap-highlight-color: transparent;
}

.solved #inscription { cursor: default }

.cursor { visibility: hidden; stroke: #12306b; stroke-width: 5; stroke-linecap: round }
#inscription:focus-visible .cursor { visibility: visible }
