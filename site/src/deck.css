.glass { border-radius: 0.9rem; background: rgb(8 36 54 / 0.84); color: #fffbea }

.corner, .helm { position: absolute; -webkit-user-select: none; user-select: none }
.corner { top: 0.75rem; right: 0.75rem; display: flex; gap: 0.4rem }
.corner button { display: grid; place-content: center; width: 2.75rem; height: 2.75rem }

.helm {
  inset: auto 0.75rem 0.75rem;
  display: grid;
  justify-items: center;
  gap: 0.5rem;
  pointer-events: none;
}

.reel { display: flex; gap: 0.8rem; width: min(34rem, 100%); padding: 0.5rem; pointer-events: auto }

.reel button {
  display: grid;
  flex: none;
  place-content: center;
  justify-items: center;
  gap: 0.2rem;
  width: clamp(4.4rem, 18vw, 5.6rem);
  min-height: 4.2rem;
  padding: 0;
  border-radius: 0.55rem;
  background: var(--paper);
  color: var(--ink);
  font-weight: 600;
  touch-action: none;
}

.reel button.held { background: var(--gold) }
.dial { display: grid; flex: 1; align-content: center; gap: 0.45rem; min-width: 0 }

.lengths {
  display: flex;
  justify-content: space-between;
  color: #bcd6df;
  font-size: clamp(0.68rem, 2.8vw, 0.8rem);
  font-variant-numeric: tabular-nums;
}
