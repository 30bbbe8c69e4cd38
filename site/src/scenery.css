.boards { fill: #2a2533 }
.seam { stroke: #0004; stroke-width: 3 }
.skirting { fill: none; stroke: #120d18; stroke-width: 8 }

.canvas { fill: #113f47 }
.canvas.pale { fill: #1b5760 }

.awning { fill: #158a8a }
.awning.pale { fill: var(--cream) }
.bulb { fill: #fff3b8; stroke: #ffc23d; stroke-width: 5 }

.sky { fill: #060c2b }
.star, .moon { fill: #fff3b8 }
:global(.night) .canvas { fill: #141a4d }
:global(.night) .canvas.pale { fill: #222c73 }
:global(.night) .awning { fill: #a3186b }
:global(.night) .awning.pale { fill: #2a0f45 }
:global(.night) .bulb { stroke: #ffc23d77; stroke-width: 22; paint-order: stroke }

.counter { fill: #6b3f24 }
.grain { stroke: #4c2a16; stroke-width: 3 }
.brass { fill: var(--gold) }
