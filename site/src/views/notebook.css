.ask { width: 100%; min-width: 3.2rem; height: 2rem; min-height: 0; padding: 0; border: 1px solid var(--rouge); background: none; color: var(--rouge); font-size: inherit }
.asked { border-color: #1d5866; background: #d9f3f6; color: #1d5866; cursor: default }
