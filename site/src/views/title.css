.title {
  position: absolute;
  inset: 0;
  display: grid;
  grid-template-columns: 28rem minmax(0, 1fr);
  gap: 1.5rem;
  padding: 1.5rem;
  overflow: auto;
}

form { display: grid; gap: 0.6rem; align-self: center; max-width: none }
h1 { margin: 0; color: var(--rouge); font-size: 3.9rem; line-height: 0.98 }
h1 small { display: block; color: var(--ink); font-size: 0.5em; font-style: italic; font-weight: 400 }
p { margin: 0; font-size: 0.97rem; line-height: 1.45 }

fieldset { display: grid; grid-auto-columns: 1fr; grid-auto-flow: column; gap: 0.4rem; margin: 0; padding: 0; border: 0 }
legend { margin-bottom: 0.35rem; padding: 0; font-size: 0.875rem; font-weight: 500 }
fieldset:has(label:nth-of-type(4)) { grid-template-columns: 1fr 1fr; grid-auto-flow: row }
fieldset label { position: relative; display: grid; gap: 0; align-content: start; padding: 0.3rem; border: 1px solid var(--rule); border-radius: 0.5rem; justify-items: center; text-align: center; cursor: pointer }
fieldset label:has(:checked) { border-color: #1d5866; background: #d9f3f6; box-shadow: 0 0 0 1px #1d5866 }
fieldset label:has(:focus-visible) { outline: 2px solid var(--rouge); outline-offset: 2px }
fieldset input { position: absolute; inset: 0; width: 100%; height: 100%; margin: 0; opacity: 0; cursor: inherit }
fieldset b { font-family: var(--font-heading); font-size: 1rem }
fieldset small { margin: 0; font-size: 0.75rem }

.carry-on { width: 100%; height: 2.75rem; border: 1px solid var(--rouge); background: none; color: var(--rouge); font-size: 1.05rem }

.go { display: grid; grid-template-columns: 6.5rem auto 1fr; gap: 0.5rem; align-items: end }
.go :is(input, button) { min-width: 2.75rem; height: 2.75rem; font-size: 1.05rem }

.sample { padding-top: 2vh }

@media (max-width: 56rem) {
  .title { grid-template: minmax(9rem, 1fr) auto / minmax(0, 28rem); gap: 0; justify-content: center; padding: 0.75rem }
  .sample { order: -1 }
  h1 { font-size: 3rem }
}
