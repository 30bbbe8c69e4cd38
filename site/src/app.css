main { max-width: 860px; margin: auto; padding: 14px 20px; background: none }
h1 { font-size: 1.6rem; color: var(--cream) }

.stage { overflow: hidden; border-radius: 16px; box-shadow: 0 0 0 3px var(--gold), 0 20px 60px #0009 }
.stage :global(#stall) { display: block; width: 100% }
