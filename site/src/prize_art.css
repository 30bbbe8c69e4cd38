.plank { fill: #6b3f24; stroke: #2c1709; stroke-width: 3 }
.offer { transition: opacity 0.6s }
.offer text { fill: var(--cream); font: bold 26px var(--font-heading); text-anchor: middle }
.gone { opacity: 0.25 }

.toy { stroke: #2c1709; stroke-width: 2.5; stroke-linejoin: round }
.bear { fill: #c98646; --soft: #f3d3a4 }
.duck { fill: #ffe070; --soft: #f2bc35 }
.lollipop { fill: #ff7fb5; --soft: #fff }
.soft { fill: var(--soft); stroke: none }
.eye { fill: #2c1709; stroke: none }
.bow { fill: #22b5b0 }
.beak { fill: #ff8a24 }
.swirl { fill: none; stroke: #fff; stroke-width: 5.5; stroke-linecap: round }
