.rule { flex-wrap: nowrap; gap: 1rem; align-items: start; padding-block: 1rem }
.rule > :global(svg) { flex: none; width: 1.6rem; height: 1.6rem; color: var(--primary-text) }
