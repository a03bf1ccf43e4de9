/* The stone shrinks to leave room for the bench below it, but never so far that it's hard to read. */
.stone {
  position: relative;
  width: min(100%, max(34rem, (100dvh - 23rem) * var(--aspect)));
  margin: auto;
}

#inscription { position: absolute; inset: 0; width: 100% }
