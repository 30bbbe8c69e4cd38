.shadow { fill: #0006 }
.glass { fill: #cfe3dd; stroke: #0d0a12; stroke-width: 3 }
.gleam { fill: none; stroke: #fff; stroke-width: 6; stroke-linecap: round }
.cap { fill: #9aa7ad; stroke: #0d0a12; stroke-width: 3 }
.paper { fill: #14111c }
.rim { stroke: #cfe3dd; stroke-width: 6 }

.dot { fill: var(--hoop) }
.no-hoop { fill: none; stroke: var(--cream); stroke-width: 5; stroke-linejoin: round }
