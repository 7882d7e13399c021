.fields { display: flex; flex-wrap: wrap; align-items: end; gap: 0.5rem 1rem }
.fields :global(.seal) { flex: 1 1 15.5rem; max-width: 17.5rem }
.fields :global(input) { width: 100%; height: 2.75rem; font-size: 1.25rem; letter-spacing: 0.06em }
.match { display: flex; align-items: center; gap: 0.4rem; height: 2.75rem; margin: 0; color: var(--success); font-weight: 600 }
