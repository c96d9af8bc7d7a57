.pads { display: none; justify-content: space-between }
.pad { display: flex; gap: 0.4rem; pointer-events: auto; touch-action: none; -webkit-user-select: none }
span { display: grid; place-items: center; width: min(5rem, 21vw); height: 5rem; border-radius: 1rem; background: rgb(251 245 230 / 55%); font-weight: 700 }
span :global(svg) { width: 2.2rem; height: 2.2rem }
.held { background: var(--paper) }

@media (any-pointer: coarse) {
  .pads { display: flex }
}
