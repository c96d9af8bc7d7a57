.cockpit {
  position: absolute;
  inset: 0;
  display: grid;
  grid-template:
    "navigator navigator navigator navigator" 1fr
    "notice    notice    notice    notice" 1fr
    "pedals    pedals    pedals    pedals" 1fr
    "clock     gap       progress  speed" auto / auto auto 1fr auto;
  gap: 0.5rem;
  padding: 1rem;
  pointer-events: none;
  user-select: none;
}

.navigator { grid-area: navigator; padding-top: 3vh; min-height: 0 }

.pedals { grid-area: pedals; align-self: end }

.reminder { grid-area: notice; place-self: end center; padding: 0.5rem 1rem; border-radius: 0.6rem; background: var(--paper) }

.dial { display: grid; padding: 0.45rem 0.9rem; border-radius: 0.6rem; background: rgb(28 24 26 / 78%); color: var(--paper) }
.dial small { color: inherit; font-size: 0.75rem; opacity: 0.85; white-space: nowrap }
.dial strong { font-size: 1.7rem; font-variant-numeric: tabular-nums; line-height: 1.15 }
.clock { grid-area: clock }
.gap { grid-area: gap; min-width: 9.5rem }
.gap strong { color: #ffb0a3 }
.gap.ahead strong { color: #aef0b4 }
.speed { grid-area: speed; min-width: 5.5rem; text-align: right }

.notice {
  grid-area: notice;
  align-self: center;
  margin: 0;
  color: white;
  font: italic 700 clamp(2.2rem, 11vmin, 6rem) / 1 var(--font-heading);
  text-align: center;
  text-shadow: 0 0.04em 0 var(--ink), 0 0 0.35em rgb(40 20 20 / 60%);
}

.progress { grid-area: progress; position: relative; align-self: end; height: 0.4rem; margin: 0 1.2rem 0.5rem; border-radius: 1rem; background: rgb(28 24 26 / 60%) }
.progress i { position: absolute; top: 50%; width: 1rem; height: 1rem; border: 2px solid white; border-radius: 50%; translate: -50% -50% }
.rival { background: #7fe3f5 }
.player { background: var(--rouge) }

.buttons { position: absolute; top: 1rem; right: 1rem; display: grid; gap: 0.4rem; pointer-events: auto }
.buttons :global(button) { width: 2.6rem; height: 2.6rem; border: 0; background: rgb(28 24 26 / 65%); color: var(--paper); touch-action: none }

@media (hover: none) {
  .reminder { display: none }
}

@media (max-width: 44rem), (max-height: 30rem) {
  .cockpit { padding: 0.5rem }
  .navigator { padding: 0 2.6rem 0 0 }
  .buttons { top: 0.5rem; right: 0.5rem }
  .dial { padding: 0.3rem 0.55rem }
  .dial small { font-size: 0.65rem }
  .dial strong { font-size: 1.15rem }
  .gap, .speed { min-width: 3.2rem }
}

@media (max-width: 44rem) and (orientation: portrait) {
  .cockpit {
    grid-template:
      "clock     gap       ." auto
      "navigator navigator navigator" 2fr
      "notice    notice    notice" 3fr
      "progress  progress  speed" auto
      "pedals    pedals    pedals" auto / auto 1fr auto;
  }
  .gap { justify-self: start }
  .navigator { padding-top: 0.5rem }
}
