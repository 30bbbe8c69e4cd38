/* On a wide screen, the stall is as large as the window's height allows. */
main {
  display: grid;
  grid-template:
    "header header" auto
    "stage side" auto
    "message side" 1fr / minmax(0, max(460px, (100dvh - 150px) * 1.225)) clamp(340px, min(28vw, 52dvh), 520px);
  justify-content: center;
  gap: 14px 24px;
  padding: 14px 20px;
  background: none;
}

/* A night has a row for its bar, which the stall makes room for. */
main.night {
  grid-template:
    "header header" auto
    "bar side" var(--bar-height)
    "stage side" auto
    "message side" 1fr / minmax(0, max(460px, (100dvh - 160px - var(--bar-height)) * 1.225)) clamp(340px, min(28vw, 52dvh), 520px);
  --bar-height: 2.6rem;
}

/* pause.stet can drop any press but a finger's on a slider. */
.paused :global(input[type=range]) { pointer-events: none }

header { grid-area: header; display: flex; flex-wrap: wrap; align-items: center; gap: 10px 8px }

h1 { flex: 1; margin: 0; white-space: nowrap; font-size: 1.6rem; color: var(--cream) }
h1.practice { color: var(--gold); white-space: normal; line-height: 1.1 }

.tool { font: bold 1.1rem var(--font-heading); width: 38px; height: 38px; padding: 0; color: var(--cream); background: none; border: 1px solid var(--edge); border-radius: 50% }
.tool:hover { background: #ffffff12 }

.to-night { height: 38px; padding-inline: 12px; color: var(--cream); background: #1c2a6b; border: 1px solid #6f86f0; border-radius: 10px; font: bold 0.95rem var(--font-heading) }
.to-night:hover { border-color: var(--cream) }
.to-night[aria-current=true] { color: var(--ink); background: var(--gold); border-color: var(--gold) }

/* A finger on the stall aims, so even a short window has to leave some room to scroll by. */
.stage {
  grid-area: stage;
  justify-self: center;
  width: min(100%, (100svh - 48px) * 1.225);
  position: relative;
  overflow: hidden;
  border-radius: 16px;
  box-shadow: 0 0 0 3px var(--gold), 0 20px 60px #0009;
}

.notes { grid-area: message }
.unkept { position: relative; margin: 0 0 4px; color: var(--bad); font-size: 0.92rem; font-weight: bold; text-align: center }
.message { position: relative; margin: 0; color: var(--cream); min-height: 3em; font-size: 1.02rem; text-align: center }

aside {
  grid-area: side;
  align-self: start;
  display: grid;
  grid-template-columns: minmax(0, 1fr);
  gap: 12px;
  padding: 14px;
  background: var(--panel);
  border: 1px solid var(--edge);
  border-radius: 16px;
}

.extras { display: flex; gap: 8px }
.extras button { flex: 1; padding-inline: 4px; color: var(--cream); background: none; border: 1px solid var(--edge) }
.extras button[aria-disabled=true] { opacity: 0.45 }
.extras button:hover { background: #ffffff12 }

/* The title gives way, so that the header stays on one row. */
@media (min-width: 861px) {
  header { flex-wrap: nowrap; container-type: inline-size }
  header > button { flex: none }
  h1 { min-width: 7em; white-space: normal; font-size: clamp(1rem, (100cqw - 740px) / 14.5, 1.6rem); line-height: 1.1 }
}

@media (max-width: 860px) {
  main { grid-template: "header" "stage" "message" "side" / minmax(0, 640px); gap: 10px; padding: 10px }
  main.night { grid-template: "header" "bar" var(--bar-height) "stage" "message" "side" / minmax(0, 640px) }
  h1 { font-size: min(1.4rem, 4.6vw) }
  main:not(.night) .to-night { order: 2; flex-basis: 100% }

  /* The button becomes a night's title, which saves a row for the bar. */
  .night h1 { position: absolute; clip-path: inset(50%) }
  .night .to-night { flex: 1 }

  aside > :global(.plan) { order: 1 }
  .message { font-size: 0.92rem }
}
