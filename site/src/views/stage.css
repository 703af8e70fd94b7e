.stage { position: relative; min-height: 0; overflow: hidden; background: #2b2030; user-select: none }
svg { position: absolute; inset: 0; width: 100%; height: 100%; touch-action: none; cursor: crosshair }

.backdrop { will-change: transform }
/* It cuts back to the whole ring, so that the referee returns all at once. */
.camera.close { transition: scale 0.5s ease-out, translate 0.5s ease-out }

.call { position: absolute; inset: auto 0 4%; display: grid; place-items: center; pointer-events: none }

.call p {
  margin: 0;
  padding: 0.1em 1.1em;
  border-block: 3px double var(--gold);
  background: rgb(27 20 34 / 0.9);
  color: var(--paper);
  font: 700 clamp(1.3rem, 3.4vw, 2.4rem) / 1.35 var(--font-heading);
  animation: arrive 0.18s ease-out;
}

.call small {
  padding: 0.2em 1em;
  border-radius: 1em;
  background: rgb(27 20 34 / 0.8);
  color: var(--gold);
  font-size: 0.95rem;
}

@keyframes arrive { from { opacity: 0; scale: 1.3 } }
@media (prefers-reduced-motion: reduce) { .call p, .camera.close { animation: none; transition: none } }
