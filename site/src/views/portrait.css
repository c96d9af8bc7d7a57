svg { display: block; width: 100%; filter: drop-shadow(0 3px 6px rgb(0 0 0 / 25%)) }

@media (prefers-reduced-motion: no-preference) {
  .frantic .head { animation: tremble 0.11s infinite alternate }
}

@keyframes tremble { to { translate: 2px -1px } }
