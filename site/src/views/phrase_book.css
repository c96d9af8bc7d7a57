.mark { display: inline-flex; gap: 0.3em; align-items: center }
.meaning { display: flex }

@media (prefers-reduced-motion: no-preference) {
  .meaning { animation: reveal 0.35s backwards }
}

@keyframes reveal { from { opacity: 0; translate: -0.8rem 0 } }
