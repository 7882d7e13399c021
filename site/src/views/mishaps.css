.mishaps { display: grid; gap: 0.5rem; padding-inline: 0.25rem }
.mishaps .row { --gap: 0.5rem }
.mishaps button { flex: 1 1 auto }
