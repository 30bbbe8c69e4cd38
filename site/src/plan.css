.plan { display: grid; gap: 8px }
.plan :global(#plan) { background: #120d18; border-radius: 10px }

.tally { display: flex; justify-content: space-between; margin: 0; padding: 0 4px }
.tally div { display: flex; align-items: baseline; gap: 8px }
.tally dt { color: var(--faint) }
.tally dd { margin: 0; font: bold 1.25rem var(--font-heading) }
