@import "stet/look";

@palette { color: #e2a94e; gray: warm }

:root {
  --font-sans: "Iowan Old Style", "Palatino Linotype", Palatino, Georgia, "Liberation Serif", serif;
  --font-heading: var(--font-sans);
  --font-size: 1.0625rem;
  --radius: 0.5rem;
  --gold: #ecbd6b;
}

body { background: radial-gradient(90rem 50rem at 30% 25%, #3a2e24, #1b1511 65%) #1b1511 }

.rock-sandstone { --rock: #e3c596 }
.rock-limestone { --rock: #e6ddc0 }
.rock-marble { --rock: #ebe6e0 }
.rock-clay { --rock: #e6b291 }
.rock-granite { --rock: #c3cad1 }
.rock-greenstone { --rock: #c0ccb0 }
