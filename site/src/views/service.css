.questions { padding-block: 0.3rem }
.questions b { font: italic 700 1.15rem var(--font-heading) }
