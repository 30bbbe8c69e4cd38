@import "stet/look";

@palette { color: #f0b64a }

:root {
  --red: #ff5148;
  --yellow: #ffd12e;
  --blue: #3d9bff;
  --good: #4be39a;
  --bad: #ff7d9c;
  --cream: #fdf1d6;
  --gold: #f0b64a;
  --ink: #17111f;
  --panel: #251b33;
  --edge: #43345a;
  --faint: #bfb0d1;
  --radius: 12px;
  --font-heading: Rockwell, "Roboto Slab", Georgia, "DejaVu Serif", serif;
}

body {
  min-height: 100dvh;
  color: var(--cream);
  background: radial-gradient(120% 70% at 40% 0%, #382150, var(--ink)) no-repeat var(--ink);
}

/* A night has a sky of its own, so that it's never taken for practice. */
body:has(.night) {
  --panel: #0d1738;
  --edge: #2c4184;
  --faint: #adbdea;
  background:
    radial-gradient(circle at 23px 41px, #fff7 1px, transparent 2px) 0 0 / 173px 191px,
    radial-gradient(circle at 97px 13px, #fff4 1px, transparent 2px) 0 0 / 113px 127px,
    linear-gradient(#02040f, #0b1b4d);
}

/* Whatever takes the focus scrolls clear of the night's bar. */
html:has(.night) { scroll-padding-top: 4rem }

dialog.confirm { color: var(--cream); background: var(--panel) }

/* Anything that belongs to one hoop takes its color from --hoop. */
.hoop-red { --hoop: var(--red) }
.hoop-yellow { --hoop: var(--yellow) }
.hoop-blue { --hoop: var(--blue) }

@media (prefers-reduced-motion: reduce) {
  * { animation: none !important }
}
