/* It spans the rows below its own, since it can only stick within them. */
.night-bar {
  grid-area: bar / bar / -1;
  align-self: start;
  position: sticky;
  top: 0;
  z-index: 2;
  display: flex;
  align-items: center;
  justify-content: space-around;
  height: var(--bar-height);
  margin: 0;
  background: var(--panel);
  border: 1px solid var(--edge);
  border-radius: 12px;
}

div { display: flex; flex-direction: column; align-items: center; white-space: nowrap }
dt { color: var(--faint); font-size: 0.72rem; line-height: 1.2 }
dd { margin: 0; font: bold 1.15rem/1.15 var(--font-heading) }
.purse dd { color: var(--yellow) }
