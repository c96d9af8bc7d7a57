.total { font-weight: 700 }
.score { padding-top: 0.6rem; font: 1.3rem var(--font-heading) }
.score strong { color: var(--rouge); font-size: 1.5em; white-space: nowrap }

figure { display: grid; grid-template-columns: 7.5rem 1fr; gap: 0.5rem; align-items: center; margin: auto 0; padding-block: 0.5rem }
blockquote { margin: 0; padding: 0.8rem 1rem; border: 0; border-radius: 0.2rem 1rem 1rem; background: #27455c; color: white; font-size: 1.2rem; line-height: 1.3 }
figcaption { grid-column: 1 / -1; margin: 0; text-align: right }
