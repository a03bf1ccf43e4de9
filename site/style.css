@import "stet/look";
@import "./layouts.css";

@palette { color: #e2a94e; gray: warm }

:root {
  --font-sans: "Iowan Old Style", "Palatino Linotype", Palatino, Georgia, "Liberation Serif", serif;
  --font-heading: var(--font-sans);
  --font-size: 1.0625rem;
  --radius: 0.5rem;
  --page-width: 88rem;
  --gold: #ecbd6b;
  --wood: #261d16;
  --paper: #f5ecd7;
  --ink: #33261a;
  --faded-ink: #6b5a45;

  /* It leans back, shoves a little too far, and settles. */
  --shoulder: cubic-bezier(0.5, -0.3, 0.25, 1.5);
}

body { min-height: 100dvh; background: radial-gradient(70rem 44rem at 36% 34%, #43352a, #1a1410 75%) }

/* Letters of the invented language, wherever they aren't carved. */
.ancient { font-weight: 700; letter-spacing: 0.1em; overflow-wrap: anywhere; text-transform: uppercase }

.rock-sandstone { --rock: #e3c596 }
.rock-limestone { --rock: #e6ddc0 }
.rock-marble { --rock: #ebe6e0 }
.rock-clay { --rock: #e6b291 }
.rock-granite { --rock: #c3cad1 }
.rock-greenstone { --rock: #c0ccb0 }

@keyframes appear {
  from { opacity: 0 }
}

@media (prefers-reduced-motion: reduce) {
  * { animation: none !important; transition: none !important }
}
