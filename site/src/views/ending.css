.ending { display: grid; justify-items: center; gap: 1.25rem; padding-block: 3rem; text-align: center }
h2 { margin: 0; font-size: 2.2rem; outline: none }
p { max-width: 30rem; margin: 0; font: 1.2rem/1.45 var(--serif) }
dl { display: flex; gap: clamp(1rem, 4vw, 3rem); margin: 0.5rem 0 }
dt { color: var(--muted-foreground); font-size: 0.85rem }
dd { margin: 0; font: 2.2rem var(--serif) }
.row { justify-content: center }

.wax {
  display: grid;
  place-items: center;
  width: 6.5rem;
  height: 6.5rem;
  border-radius: 48% 52% 45% 55% / 53% 46% 54% 47%;
  background: radial-gradient(circle, #0000 48%, #0004 50%, #fff3 55%, #0000 60%) var(--tape);
  box-shadow: inset 0 -4px 8px #0005, inset 0 3px 5px #fff4, 0 4px 10px #0004;
  color: #ffd9c9;
  font-size: 2.2rem;
  animation: press 0.5s ease-out;
}

.void { background-color: #555c62; color: white }

@keyframes press { from { opacity: 0; scale: 1.8; rotate: -25deg } }
