.hero, .promises { padding-inline: max(1.25rem, 50% - 36rem) }

.hero {
  display: flex;
  flex-wrap: wrap;
  align-items: center;
  gap: 3rem;
  min-height: 66dvh;
  padding-block: 3.5rem;
  border-bottom: 10px solid #6b4a2b;
  background: radial-gradient(ellipse at 72% 45%, #2b7a60, #0000 62%) var(--deep-green);
  color: #f6f1e4;
}

.pitch { display: grid; flex: 1 1 24rem; gap: 1.4rem }
.eyebrow { display: flex; align-items: center; gap: 0.5rem; color: var(--gold) }
h1 { margin: 0; font: 500 clamp(2.6rem, 5.4vw, 4.4rem)/1.02 var(--serif) }
.lede { max-width: 31rem; margin: 0; color: #dbe8e1; font: 1.35rem/1.45 var(--serif) }
.row :global(button) { min-height: 2.9rem; padding-inline: 1.15rem; border: 1px solid #fff6; background: none; color: inherit; font-size: 1rem }
.row :global(button:hover) { background: #fff2 }
.row button.try { border-color: var(--gold); background: var(--gold); color: #231a03; font-weight: 600 }
.row button.try:hover { background: #efcd7a }

.still-life { display: grid; flex: 1 1 24rem; justify-items: center; --thing-size: clamp(0.9rem, 1.75vw, 1.5rem) }
.bags { display: flex; gap: 0.6rem }
.bags > :nth-child(1) { rotate: -7deg }
.bags > :nth-child(2) { translate: 0 -1rem }
.bags > :nth-child(3) { rotate: 8deg; translate: 0 0.5rem }

.slip {
  max-width: 25rem;
  margin: 1.5rem 0 0;
  padding: 1rem 1.25rem;
  border-top: 5px solid var(--gold);
  border-radius: 4px;
  background: #fff8e6;
  box-shadow: 0 12px 30px #0006;
  color: #231a03;
  font: 1.3rem/1.35 var(--serif);
  rotate: -1.5deg;
}

.slip small { display: block; margin-bottom: 0.3rem; color: #8a4b00; font: 600 0.72rem var(--font-sans); letter-spacing: 0.08em; text-transform: uppercase }

.promises { display: grid; grid-template-columns: repeat(auto-fit, minmax(13rem, 1fr)); gap: 2rem; margin: 2.75rem 0; list-style: none }
.promises li { margin: 0 }
.promises :global(svg) { color: var(--primary-text); font-size: 1.4rem }
.promises h2 { margin: 0.5rem 0 0.25rem; font-size: 1.25rem }
.promises p { margin: 0; color: var(--muted-foreground) }
.privacy { max-width: none; margin: 0; padding: 0 1.25rem 2rem; color: var(--muted-foreground); font-size: 0.85rem; text-align: center }
