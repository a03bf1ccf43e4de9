/* The bench's height follows the selection. That could move the stone from under a drag in three
   ways, and each is stopped here. */

/* 1. The stone could be fitted and centered again. So both go by fixed allowances, and never by the
   bench's real height. */
:global(main) {
  /* The workshop fills the window below the top bar, as far as its layout asks (layouts.css). */
  --least-height: min(100dvh - 4rem, var(--fill-up-to));
  min-height: var(--least-height);
}

:global(.stone) {
  /* It shrinks to leave this much of the window for the top bar, the title and the bench, but never
     so far that it's hard to read. --aspect is its width over its height. */
  --rest-of-window: 23rem;
  --stone-width: min(100%, max(34rem, (100dvh - var(--rest-of-window)) * var(--aspect)));
  width: var(--stone-width);

  /* It's centered as if the title and the bench took this much of the workshop, which doesn't
     include the top bar. So a stone that had to shrink has no height to spare, and sits at the top. */
  --rest-of-workshop: 22rem;
  --spare-height: calc(var(--least-height) - var(--rest-of-workshop) - var(--stone-width) / var(--aspect));
  margin: max(0px, var(--spare-height) / 2) auto auto;
}

/* 2. A page that's scrolled to its foot could get shorter, and so scroll back. This props it open,
   as far down as the window reached at the last press. */
.prop { position: absolute; top: 0; width: 1px; height: calc(100dvh + var(--scroll)); visibility: hidden }

/* 3. A scroll bar could come or go. So it's always there. */
html { overflow-y: scroll }
