.room { display: grid; gap: 0.6rem }
.zone { display: grid; align-content: start; gap: 0.6rem; padding: 0.7rem 0.85rem 0.85rem; border-radius: 12px }
h3 { display: flex; align-items: center; gap: 0.4rem }
p { margin: 0 }
.bare { font-size: 0.85rem; opacity: 0.8 }
.things { display: flex; flex-wrap: wrap; gap: 0.5rem }

.baize {
  min-height: 8.9rem;
  border: 4px solid #6b4a2b;
  background: radial-gradient(ellipse at 50% 30%, #ffffff1c, #0000 70%) var(--baize);
  box-shadow: inset 0 0 14px #0006;
  color: white;
}

.baize h3 { color: #d8ebe2 }
.slot { display: flex; gap: 0.3rem; margin-inline-start: -0.35rem }
.slot small { color: inherit; font-size: 0.7rem; text-align: center; writing-mode: vertical-rl; rotate: 180deg }
.safe { background: linear-gradient(#454d54, #30363c); box-shadow: inset 0 0 0 3px #23282c; color: white }
.safe h3 { color: #dde2e6 }
.evidence { background: light-dark(#e9dcc0, #30291c) }
.evidence h3 { color: light-dark(#5e4a22, #d4c092) }
.spent { display: flex; flex-wrap: wrap; gap: 0.25rem 0.4rem; align-items: baseline; font-size: 0.8rem }

/* A line through a number would hide its dashes, so each is in a cut outline. */
s { padding-inline: 0.25rem; border: 1px dashed var(--destructive); border-radius: 3px; text-decoration: none; overflow-wrap: anywhere }

.outside { border: 1px dashed var(--input) }

ul { display: grid; grid-template-columns: repeat(2, minmax(0, 1fr)); gap: 0.6rem; margin: 0; padding: 0; list-style: none }
li { display: grid; align-content: start; gap: 0.5rem; margin: 0 }
.who { display: flex; align-items: center; gap: 0.5rem; min-width: 0 }
.who p { display: grid; font-size: 0.85rem; line-height: 1.25; overflow-wrap: anywhere }
b { font-weight: 600 }
small { color: var(--muted-foreground) }
.gallery { padding: 0.3rem 0.6rem }

.seats li {
  display: flex;
  flex-wrap: wrap;
  align-content: center;
  align-items: center;
  min-height: 5.7rem;
  padding: 0.5rem 0.6rem;
  border: 1px solid var(--rule);
  border-radius: 12px;
  background: var(--paper);
}

/* A long name pushes the card onto the next line before it's broken itself. */
.seats .who { flex: 1 1 min-content; flex-direction: column; align-items: start; gap: 0.25rem }
.seats .who p { display: block; max-width: 100%; overflow-wrap: break-word }
.seats .who small { display: block }
