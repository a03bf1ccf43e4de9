/* The stone shrinks to leave room for the bench below it, but never so far that it's hard to read. */
.stone {
  position: relative;
  width: min(100%, max(34rem, (100dvh - 23rem) * var(--aspect)));
  margin: auto;
}

/* A tall stone fills a phone's screen, so a swipe up or down still has to scroll. */
#inscription {
  position: absolute;
  inset: 0;
  width: 100%;
  outline: none;
  cursor: pointer;
  touch-action: pan-y pinch-zoom;
  user-select: none;
  -webkit-tap-highlight-color: transparent;
}

.solved #inscription { cursor: default }

.cursor { visibility: hidden; stroke: #12306b; stroke-width: 5; stroke-linecap: round }
#inscription:focus-visible .cursor { visibility: visible }
