rect { fill: #2c1709; stroke: var(--gold); stroke-width: 3 }
text { fill: var(--cream); font: 600 31px var(--font-sans); text-anchor: middle }
.lamp { fill: #54361f; stroke: transparent; stroke-width: 9; transition: fill 0.4s, stroke 0.4s }
.lit { fill: #a9f2cc; stroke: #4be39a66 }
