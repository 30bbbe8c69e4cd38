@import "stet/look";

@palette { color: #f0b64a }

:root {
  --red: #ff5148;
  --yellow: #ffd12e;
  --blue: #3d9bff;
  --good: #4be39a;
  --bad: #ff7d9c;
  --cream: #fdf1d6;
  --gold: #f0b64a;
  --ink: #17111f;
  --panel: #251b33;
  --edge: #43345a;
  --faint: #bfb0d1;
  --radius: 12px;
  --font-heading: Rockwell, "Roboto Slab", Georgia, "DejaVu Serif", serif;
}

body {
  min-height: 100dvh;
  color: var(--cream);
  background: radial-gradient(120% 70% at 40% 0%, #382150, var(--ink)) no-repeat var(--ink);
}

/* Anything that belongs to one hoop takes its color from --hoop. */
.hoop-red { --hoop: var(--red) }
.hoop-yellow { --hoop: var(--yellow) }
.hoop-blue { --hoop: var(--blue) }

@media (prefers-reduced-motion: reduce) {
  * { animation: none !important }
}
