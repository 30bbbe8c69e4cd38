svg { display: block; width: 100%; touch-action: none; user-select: none; -webkit-user-select: none }
.can-aim { cursor: crosshair }

/* On a phone the plan is at the foot of the page, where a swipe up or down has to scroll. */
@media (max-width: 860px) {
  #plan { touch-action: pan-y }
}
