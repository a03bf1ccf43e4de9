/* layouts.css changes these to suit the window. */

/* It's a slip of the notebook's paper, so that nobody takes it for something that he said. */
.reasoning { width: fit-content; max-width: 100%; margin: 0; font-size: 0.95rem; line-height: 1.3 }
.reasoning:not(:empty) { margin-top: 0.15rem; padding-inline: 0.4rem; border-radius: 0.2rem; background: var(--paper); color: var(--ink) }
.ancient { font-size: 0.9em; letter-spacing: 0.05em; line-height: 1 }
