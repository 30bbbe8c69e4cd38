.tube { fill: none; stroke-linejoin: round }
.edge { stroke: #0d0a12 }
.paint { stroke: var(--hoop); stroke-linecap: round }
.shine { stroke: #fff8; stroke-linecap: round; translate: 0 -2.5px }

.hoop-shadow { fill: none; stroke: #0006; stroke-width: 14 }

.chalk-ring {
  fill: var(--hoop);
  fill-opacity: 0.08;
  stroke: color-mix(in srgb, var(--hoop), white 35%);
  stroke-width: 6;
  stroke-dasharray: 16 14;
  stroke-linecap: round;
}

.hint { fill: var(--hoop); fill-opacity: 0.12; stroke: var(--hoop); stroke-opacity: 0.4; stroke-width: 34 }
.chalk-center { fill: var(--hoop); stroke: var(--cream); stroke-width: 3 }
.arc { fill: color-mix(in srgb, var(--hoop), white 55%); opacity: 0.6 }
