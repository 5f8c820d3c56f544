.rule { flex-wrap: nowrap; gap: 1rem; align-items: start; padding-block: 1rem }
.rule > :global(svg) { flex: none; width: 1.6rem; height: 1.6rem; color: var(--primary-text) }
.weekdays { display: grid; grid-template-columns: repeat(auto-fill, minmax(7.5rem, 1fr)); gap: 0.5rem }
