.rows { display: grid; gap: 0.7rem; outline: none }
.entry { display: flex; flex-wrap: wrap; align-items: end; gap: 0.5rem }
.entry label { flex: 4 1 8rem; min-width: 0 }
.entry :global(.seal) { flex: 1 1 12rem; min-width: 0 }
.entry :global(input) { width: 100%; min-width: 0 }
.add, .count { justify-self: start }
