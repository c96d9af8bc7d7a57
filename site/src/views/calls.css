.calls {
  display: grid;
  grid-template-columns: 4.6em minmax(0, 1fr);
  gap: 0.3em;
  align-items: start;
  width: 100%;
  padding-left: max(0em, 50% - 12.5em);
  font-size: clamp(1.05rem, min(2.3vw, 4.2vh), 2rem);
}

ol { display: grid; gap: 0.25em; justify-items: start; margin: 0.5em 0 0; padding: 0; list-style: none }

li {
  display: flex;
  gap: 0.2em 0.6em;
  align-items: center;
  margin: 0;
  padding: 0.4em 0.7em;
  border-radius: 0.15em 0.7em 0.7em;
  box-shadow: 0 0.15em 0.6em rgb(30 10 10 / 25%);
  line-height: 1.15;
  transform-origin: left;
  transition: font-size 0.25s;
  animation: arrive 0.2s ease-out;
}

/* The bend that the car is in makes way for the one that's coming. */
li.reached:not(:last-child) { font-size: 0.66em }

.pencil { display: flex; flex: none; padding: 0.3em 0.5em; background: #fff3a8; color: var(--ink); font-size: 0.62em; font-weight: 700; align-items: center; rotate: -3deg; box-shadow: 0 0.1em 0.25em rgb(0 0 0 / 25%) }

small { flex: none; min-width: 3em; color: inherit; font: 600 max(0.5em, 0.7rem) var(--font-sans); text-align: right }

@keyframes arrive { from { scale: 0.6; opacity: 0 } }

@media (max-width: 30rem) {
  .calls { grid-template-columns: 3.6em minmax(0, 1fr) }
  li { flex-wrap: wrap; padding-inline: 0.5em }
  small { min-width: 0 }
}
