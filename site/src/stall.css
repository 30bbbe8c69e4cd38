.grip { cursor: pointer }
.grip path { fill: #fff; opacity: 0; transition: opacity 0.15s }
.grip:hover path { opacity: 0.1 }
.grip text { fill: var(--cream); font: bold 40px var(--font-heading); text-anchor: middle }
