.tastes { display: grid; grid-template-columns: repeat(auto-fill, minmax(16rem, 1fr)); gap: 0 2rem; padding: 0; list-style: none }
li { display: flex; align-items: center; gap: 0.6rem; min-height: 3.4rem; border-bottom: 1px solid var(--border) }
li div { display: grid; flex: 1; line-height: 1.25 }
.unwanted :global(.treat-icon) { filter: grayscale(1); opacity: 0.6 }
