.patterns { font-size: 0.875rem; line-height: 1.35 }
.patterns ol { margin: 0.15rem 0; padding-left: 1.5rem; color: var(--ink) }
.patterns li { margin: 0 }

.questions { padding-block: 0.3rem }
.questions b { font: italic 700 1.15rem var(--font-heading) }
