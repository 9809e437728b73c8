.parcel { display: grid; grid-template-rows: auto 1fr auto; gap: 0.75rem; padding: 1rem }
ul { display: grid; align-content: start; gap: 0.3rem; margin: 0; padding: 0; font-size: 0.93em; list-style: none }
li { display: flex; align-items: center; gap: 0.5rem; margin: 0 }
li > span { flex: 1 }
li :global(.treat-icon) { font-size: 0.85em }
strong { white-space: nowrap }
