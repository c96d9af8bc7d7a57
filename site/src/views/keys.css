ul { display: flex; flex-wrap: wrap; gap: 0.3rem 0.9rem; justify-content: center; margin: 0; padding: 0; font-size: 0.85rem; list-style: none }
li { display: flex; gap: 0.25rem; align-items: center; margin: 0 }

@media (hover: none) {
  ul { display: none }
}
