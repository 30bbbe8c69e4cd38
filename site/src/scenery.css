.boards { fill: #2a2533 }
.seam { stroke: #0004; stroke-width: 3 }
.skirting { fill: none; stroke: #120d18; stroke-width: 8 }

.canvas { fill: #113f47 }
.canvas.pale { fill: #1b5760 }

.awning { fill: #158a8a }
.awning.pale { fill: var(--cream) }
.bulb { fill: #fff3b8; stroke: #ffc23d; stroke-width: 5 }

.counter { fill: #6b3f24 }
.grain { stroke: #4c2a16; stroke-width: 3 }
.brass { fill: var(--gold) }
