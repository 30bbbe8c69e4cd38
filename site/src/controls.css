.controls { display: grid; gap: 8px }

.rack { display: grid; grid-template-columns: repeat(3, 1fr); gap: 8px; margin-bottom: 2px }

.rack button {
  height: 46px;
  padding: 0 6px;
  color: var(--cream);
  background: #ffffff0a;
  border: 2px solid var(--edge);
}

.rack button:hover { border-color: color-mix(in srgb, var(--hoop), var(--edge)) }

.rack button[aria-pressed=true] {
  background: color-mix(in srgb, var(--hoop) 22%, transparent);
  border-color: var(--hoop);
}

.ring {
  display: grid;
  flex: none;
  place-content: center;
  width: 28px;
  height: 28px;
  border: 4px solid var(--hoop);
  border-radius: 50%;
}

.right { color: var(--good); stroke-width: 4 }
.wrong { color: var(--bad); stroke-width: 4 }

.slider { display: grid; grid-template-columns: 4.6rem 1fr 5.2rem; align-items: center; gap: 8px; min-height: 28px }
.slider input { width: 100%; min-width: 0 }

.reading { color: var(--faint); text-align: end; white-space: nowrap; font-variant-numeric: tabular-nums }

#toss {
  height: 50px;
  margin-top: 2px;
  color: var(--ink);
  background: var(--hoop);
  border: 0;
  box-shadow: inset 0 -4px #0003;
  font: bold 1.2rem var(--font-heading);
}

#toss:hover { filter: brightness(1.1) }
#toss[aria-disabled=true] { opacity: 0.45 }
