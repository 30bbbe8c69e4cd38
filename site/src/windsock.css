.pole { stroke: var(--gold); stroke-width: 7 }
.knob { fill: var(--gold) }
.cloth { fill: var(--cream); stroke: #0d0a12; stroke-width: 3 }
.bands { fill: #158a8a }
.forecast { fill: var(--cream); font: 600 29px var(--font-sans) }

.blowing .sock { animation: flutter 0.7s ease-in-out infinite alternate }

@keyframes flutter {
  from { rotate: -5deg }
  to { rotate: 5deg }
}
