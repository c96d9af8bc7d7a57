.nothing { padding-block: 2rem; font-size: 1.2rem; text-align: center }

.patterns { font-size: 0.875rem; line-height: 1.35 }
.patterns ol { margin: 0.15rem 0; padding-left: 1.5rem; color: var(--ink) }
.patterns li { margin: 0 }

.out-of-date { display: grid; gap: 0.4rem; justify-items: start; padding: 0.6rem 0.8rem; border: 1px solid var(--rouge); border-radius: 0.5rem }
.out-of-date button { height: auto; min-height: 2.6rem; white-space: normal }
