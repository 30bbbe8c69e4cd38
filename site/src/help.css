.help { width: min(36rem, 100% - 24px); color: var(--cream); background: var(--panel) }
header { display: flex; align-items: center; justify-content: space-between }
h2 { margin: 0; font: bold 1.4rem var(--font-heading) }
h3 { margin: 0 0 6px; font: bold 1.1rem var(--font-heading) }
p, li { color: var(--cream) }

.examples { display: grid; grid-template-columns: repeat(3, 1fr); gap: 10px; text-align: center }
figure { display: grid; align-content: start; justify-items: center; gap: 4px; margin: 0 }
figure svg { width: 60px }
figure circle { fill: #14111c; stroke: #d9dde6; stroke-width: 4 }
figcaption { color: var(--faint); font-size: 0.85rem }

ul { display: grid; gap: 4px; margin: 0 0 12px; padding-inline-start: 1.2em }
.keys { display: block; columns: 2; column-gap: 32px }

@media (hover: none) and (pointer: coarse) {
  .keys { display: none }
}
