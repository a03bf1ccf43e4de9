/* Its size and place are in still_stone.css. */
.stone { position: relative }

/* A tall stone fills a phone's screen, so a swipe up or down still has to scroll. */
#inscription {
  position: absolute;
  inset: 0;
  width: 100%;
  outline: none;
  cursor: pointer;
  touch-action: pan-y pinch-zoom;
  user-select: none;
  -webkit-tap-highlight-color: transparent;
}

.solved #inscription { cursor: default }

.cursor { visibility: hidden; stroke: #12306b; stroke-width: 5; stroke-linecap: round }
#inscription:focus-visible .cursor { visibility: visible }
