.autoplay, .prop { display: flex; align-items: center; gap: 0.25rem 0.9rem }
.autoplay button { flex: 0 0 10.5rem; border: 1px solid var(--rule); --secondary: var(--paper) }
.prop { flex-wrap: wrap; margin-top: -0.4rem }
p { margin: 0; color: var(--muted-foreground); font-size: 0.875rem }
