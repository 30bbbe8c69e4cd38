nav { display: flex; gap: 4px; min-width: 0 }

button {
  position: relative;
  flex: 1 1 0;
  width: 38px;
  min-width: 0;
  height: 38px;
  padding: 0;
  color: var(--faint);
  background: var(--panel);
  border: 1px solid var(--edge);
  border-radius: 10px;
  font: bold 0.95rem var(--font-heading);
}

button:hover { color: var(--cream); border-color: var(--faint) }
button[aria-current=true] { color: var(--ink); background: var(--gold); border-color: var(--gold) }
.turn, .turn:hover { background: none; border: 0 }
.won { position: absolute; top: -12px; right: -7px; z-index: 1; width: 25px; height: 25px }

@media (max-width: 860px) {
  nav { order: 1; flex-basis: 100%; gap: 3px }
}
