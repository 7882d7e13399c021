.custody, section { display: grid; grid-template-columns: minmax(0, 1fr); gap: 1.25rem }
.custody { max-width: 90rem; margin-inline: auto; padding: 1.25rem 1rem }
header { display: flex; flex-wrap: wrap; align-items: center; justify-content: space-between; gap: 0.75rem }
h2 { margin: 0; font-size: 1.5rem; overflow-wrap: anywhere }
select { width: auto; max-width: 100% }
