/* The caddies and the map share the three heights, which is what lines their rows up. */
.rack {
  --names-height: 66px;
  --row-height: 22px;
  --row-gap: 3px;
  --engraving: #d9cdb0;
  display: grid;
  grid-template-columns: 164px minmax(0, 1fr);
  gap: 0 12px;
  padding: 8px 14px 10px;
  border: 1px solid #000;
  border-radius: 12px;
  background: linear-gradient(#22262a, #15181b);
  box-shadow: inset 0 1px var(--rack-sheen), 0 6px 18px -8px #0009;
  color: var(--rack-text);
}

.bays {
  display: grid;
  grid-template-rows: var(--names-height);
  grid-auto-rows: var(--row-height);
  align-content: start;
  gap: var(--row-gap);
}

p { margin: 0 }

.plate {
  align-self: center;
  font: 700 1.05rem/1.25 var(--font-digits);
  letter-spacing: 0.12em;
  color: var(--engraving);
}

.plate small { display: block; font: 0.75rem var(--font-sans); letter-spacing: 0; color: var(--rack-faint) }
.shelf { align-self: center; font-size: 0.8rem; color: var(--engraving) }
.row-name { align-self: center; text-align: end; font-size: 0.8rem; color: var(--rack-label) }

.caddy {
  --lamp: #5fd08a;
  display: flex;
  align-items: center;
  gap: 8px;
  min-height: 0;
  padding: 0 8px;
  border: 1px solid #000;
  border-radius: 4px;
  background: linear-gradient(#cfc5ab, #b3a88c);
  box-shadow: inset 0 1px #fff6;
  color: #28241b;
  font-size: 0.8rem;
  white-space: nowrap;
  transition: translate 120ms;
}

.caddy:hover, .caddy:focus-visible { translate: -4px }
.caddy b { font-family: var(--font-digits) }

/* The vents fill whatever room the words leave. */
.condition { display: flex; flex: 1; align-items: center; gap: 8px }

.condition::after {
  content: "";
  flex: 1;
  height: 10px;
  background: repeating-linear-gradient(90deg, #0004 0 2px, transparent 2px 5px);
}

.lamp {
  flex: none;
  width: 9px;
  height: 9px;
  border: 1px solid #0009;
  border-radius: 50%;
  background: var(--lamp);
  box-shadow: 0 0 6px var(--lamp);
}

.disk-replacement { background: linear-gradient(#c6d3de, #9fb0bf); color: #16222c }
.disk-clicking { --lamp: #ff9d00; background: linear-gradient(#f3ce7c, #d9a943) }
.disk-dead { --lamp: #ff4433; background: linear-gradient(#7d2d26, #5a1d18); color: #ffe3df }
.filling { --lamp: #2f8fff }
:is(.disk-clicking, .disk-dead, .filling) .lamp { animation: blink 1s steps(2, jump-none) infinite }
.disk-clicking { animation: click 1.3s infinite }

@keyframes blink { to { opacity: 0.3 } }
@keyframes click { 0%, 12%, 100% { transform: none } 4% { transform: translateX(2px) } 8% { transform: translateX(-1px) } }

@media (min-width: 901px) and (max-height: 900px) {
  .rack { --row-height: 18px; --row-gap: 2px; padding-bottom: 6px }
}

@media (max-width: 700px) {
  .rack { --row-height: 28px; grid-template-columns: 112px minmax(0, 1fr); gap: 0 6px; padding-inline: 8px }
  .caddy { gap: 4px; padding: 0 4px; font-size: 0.75rem }
  .shelf { display: flex; grid-column: 1 / -1; justify-content: space-between; gap: 8px }
  .condition::after, .plate small { display: none }
}
