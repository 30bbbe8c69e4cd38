/* On a wide screen, the stall is as large as the window's height allows. */
main {
  display: grid;
  grid-template:
    "header header" auto
    "stage side" auto
    "message side" 1fr / minmax(0, max(460px, (100dvh - 150px) * 1.225)) clamp(340px, min(28vw, 52dvh), 520px);
  justify-content: center;
  gap: 14px 24px;
  padding: 14px 20px;
  background: none;
}

header { grid-area: header; display: flex; flex-wrap: wrap; align-items: center; gap: 10px 8px }

h1 { flex: 1; margin: 0; white-space: nowrap; font-size: 1.6rem; color: var(--cream) }

.tool { font: bold 1.1rem var(--font-heading); width: 38px; height: 38px; padding: 0; color: var(--cream); background: none; border: 1px solid var(--edge); border-radius: 50% }
.tool:hover { background: #ffffff12 }

/* A finger on the stall aims, so even a short window has to leave some room to scroll by. */
.stage {
  grid-area: stage;
  justify-self: center;
  width: min(100%, (100svh - 48px) * 1.225);
  position: relative;
  overflow: hidden;
  border-radius: 16px;
  box-shadow: 0 0 0 3px var(--gold), 0 20px 60px #0009;
}

.message { grid-area: message; position: relative; margin: 0; color: var(--cream); min-height: 3em; font-size: 1.02rem; text-align: center }

aside {
  grid-area: side;
  align-self: start;
  display: grid;
  grid-template-columns: minmax(0, 1fr);
  gap: 12px;
  padding: 14px;
  background: var(--panel);
  border: 1px solid var(--edge);
  border-radius: 16px;
}

.extras { display: flex; gap: 8px }
.extras button { flex: 1; padding-inline: 4px; color: var(--cream); background: none; border: 1px solid var(--edge) }
.extras button[aria-disabled=true] { opacity: 0.45 }
.extras button:hover { background: #ffffff12 }

@media (max-width: 860px) {
  main { grid-template: "header" "stage" "message" "side" / minmax(0, 640px); gap: 10px; padding: 10px }
  h1 { font-size: min(1.4rem, 4.6vw) }
  aside > :global(.plan) { order: 1 }
  .message { font-size: 0.92rem }
}
