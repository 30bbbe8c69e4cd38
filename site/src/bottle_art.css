.bottle, .foot { --tint: #d9dde6 }
.is-satisfied { --tint: #a9f2cc; --mark: #0d8f52 }
.is-wrong { --tint: #f7c3d0; --mark: #c81e55 }

.shadow { fill: #0006 }
.is-satisfied .shadow { fill: #4be39a88; stroke: #4be39a33; stroke-width: 14 }
.glass { fill: var(--tint); stroke: #0d0a12; stroke-width: 3 }
.gleam { fill: none; stroke: #fff; stroke-width: 6; stroke-linecap: round }
.cap { fill: #9aa7ad; stroke: #0d0a12; stroke-width: 3 }
.paper { fill: #14111c }
.through-glass .paper { opacity: 0.6 }
.rim { fill: var(--tint) }

.dot { fill: var(--hoop) }
.no-hoop { fill: none; stroke: var(--cream); stroke-width: 5; stroke-linejoin: round }

.mark { animation: pop 0.35s ease-out }
.mark circle { fill: var(--mark); stroke: #fff; stroke-width: 3 }
.mark path { fill: none; stroke: #fff; stroke-width: 5.5; stroke-linecap: round; stroke-linejoin: round }

@keyframes pop {
  from { scale: 0 }
  70% { scale: 1.3 }
}
