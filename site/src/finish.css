.finish {
  position: absolute;
  inset: 12px 0 auto;
  display: flex;
  align-items: center;
  gap: 18px;
  width: fit-content;
  max-width: calc(100% - 16px);
  margin: auto;
  padding: 12px 20px;
  color: var(--ink);
  background: var(--cream);
  border: 3px solid var(--gold);
  border-radius: 16px;
  box-shadow: 0 12px 30px #000a;
  animation: appear 0.45s cubic-bezier(0.3, 1.4, 0.5, 1);
}

.prize { flex: none; width: 72px; height: 72px }
h2 { margin: 0; font: bold 1.6rem var(--font-heading); color: inherit }
p { margin: 0; color: #54435f }
button { flex: none; height: 44px; color: var(--cream); background: #116f70; font-weight: bold }

.closing { display: grid; grid-template-columns: 1fr auto; row-gap: 8px; outline: none }
.closing > :is(ol, p) { grid-column: 1 / -1; text-align: center }
.closing ol { display: grid; grid-template-columns: repeat(5, 1fr); gap: 4px; margin: 0; padding: 0 }
.closing li { display: grid; margin: 0; font-size: 0.85rem }

.closing li button {
  display: grid;
  align-content: start;
  justify-items: center;
  gap: 0;
  height: auto;
  padding: 4px 2px;
  color: inherit;
  background: #f5e0b0;
  border: 1px solid #116f70;
  font: inherit;
  white-space: normal;
}

.closing li button:hover { background: #bfe3d8 }
.closing li button:focus-visible { outline: 3px solid var(--ink); outline-offset: 0 }
.blank { width: 72px; height: 72px; scale: 0.7; border: 3px dashed #54435f66; border-radius: 50% }
.total { color: inherit; font: bold 1.3rem var(--font-heading) }

@keyframes appear { from { scale: 0.8; opacity: 0.2 } }

.confetti { position: absolute; inset: 0; pointer-events: none }

.confetti i {
  position: absolute;
  top: -20px;
  width: 9px;
  height: 15px;
  background: var(--hoop);
  animation: flutter-down ease-in;
}

@keyframes flutter-down { to { top: 100%; transform: rotate3d(1, 2, 1, 900deg) } }

@media (max-width: 860px), (max-height: 540px) {
  .finish { top: 5px; gap: 8px; padding: 4px 8px; border-width: 2px }
  .prize, .blank { width: 42px; height: 42px }
  .closing { row-gap: 4px }
  .closing li { font-size: 0.7rem; line-height: 1.15 }
  .closing li button { padding-block: 1px 4px; border-radius: 8px }
  .total { font-size: 1rem }
  h2 { font-size: 1rem }
  p { font-size: 0.78rem; line-height: 1.15 }
  button { padding-inline: 8px }
}
