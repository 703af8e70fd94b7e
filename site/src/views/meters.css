.meters {
  position: absolute;
  inset: 0.6rem 0.6rem auto;
  display: flex;
  align-items: start;
  justify-content: space-between;
  gap: 0.5rem;
  color: var(--paper);
  pointer-events: none;
}

.plate {
  width: min(13rem, 40%);
  padding: 0.3rem 0.6rem 0.4rem;
  border-top: 4px solid var(--belt);
  border-radius: 4px;
  background: rgb(27 20 34 / 0.88);
  line-height: 1.3;
}

b { font: 700 1.05rem var(--font-heading) }
.gauge { display: grid; grid-template-columns: 3.7em 1fr; align-items: center; font-size: 0.75rem }
.track { height: 0.5rem; overflow: hidden; border-radius: 1rem; background: rgb(255 255 255 / 0.16) }
.fill { display: block; height: 100%; background: var(--tone, #8fc3f5) }
.steady { --tone: #5fd0a8 }
.leaning { --tone: #ffd257 }
.depending, .reeling, .falling { --tone: #ff6a52 }
/* A man who's driven back may hardly lean, which leaves no fill to be red. */
.reeling .track { background: rgb(255 106 82 / 0.4) }
.weary { margin: 0; padding: 0.2rem 0.6rem; border-radius: 4px; background: #b5382a; font-size: 0.85rem; text-align: center }
