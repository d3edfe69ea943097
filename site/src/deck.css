.glass { border-radius: 0.9rem; background: rgb(8 36 54 / 0.84); color: #fffbea }

.bow, .corner, .advice-and-reel { position: absolute; touch-action: var(--gestures); -webkit-user-select: none; user-select: none }
.corner { top: 0.75rem; right: 0.75rem }
.corner button { display: grid; place-content: center; width: 2.75rem; height: 2.75rem }

.advice-and-reel {
  inset: auto 0.75rem 0.75rem;
  display: grid;
  justify-items: center;
  gap: 0.5rem;
  pointer-events: none;
}

.reel { display: flex; gap: 0.8rem; width: min(34rem, 100%); padding: 0.5rem; pointer-events: auto }

.reel button {
  display: grid;
  flex: none;
  place-content: center;
  justify-items: center;
  gap: 0.2rem;
  width: clamp(4.4rem, 18vw, 5.6rem);
  min-height: 4.2rem;
  padding: 0;
  border-radius: 0.55rem;
  background: var(--paper);
  color: var(--ink);
  font-weight: 600;
}

.reel button.held { background: var(--gold) }
.dial { display: grid; flex: 1; align-content: center; gap: 0.45rem; min-width: 0 }

.lengths {
  display: flex;
  justify-content: space-between;
  color: #bcd6df;
  font-size: clamp(0.68rem, 2.8vw, 0.8rem);
  font-variant-numeric: tabular-nums;
}

.bow { top: 0.75rem; left: 0.75rem; display: grid; justify-items: start; gap: 0.4rem; pointer-events: none }

.tally { display: grid; grid-template-columns: auto auto; gap: 0.2rem 1.2rem; padding: 0.55rem 1rem }
.tally p { display: grid }
.tally strong { font: 700 1.5rem/1.15 var(--font-heading); font-variant-numeric: tabular-nums }
.tally small { color: #bcd6df }
#ghost-catch { grid-column: 1 / -1; color: #e6dcff; font: italic 1.05rem var(--font-heading) }
.tally .late strong { color: #ffa483 }

/* A stray press would end a try for the best, so this is well away from the reel's buttons. */
.pilot { display: grid; justify-items: start; gap: 0.4rem }
.pilot kbd { color: inherit }

.pilot button {
  display: flex;
  align-items: center;
  gap: 0.5rem;
  height: 2.75rem;
  padding: 0 1rem;
  font-weight: 600;
  pointer-events: auto;
}

#piloted { padding: 0.3rem 0.7rem; font: italic 1rem/1.25 var(--font-heading) }

.advice { padding: 0.45rem 1rem; font: 1.15rem/1.25 var(--font-heading); text-align: center }
.tone-good { background: var(--gold); color: var(--ink) }
.tone-urgent { background: var(--rust) }

.gauge, .silk { position: relative; font-size: clamp(0.7rem, 3vw, 0.85rem); line-height: 1.9rem; text-align: center }
.gauge { display: grid; grid-template-columns: repeat(3, 1fr); gap: 2px }
.gauge span, .silk { border-radius: 0.3rem; background: rgb(255 255 255 / 0.12) }
.gauge [aria-current="true"] { background: #d5e6ea; color: var(--ink) }
.gauge .best[aria-current="true"] { background: var(--gold) }

.gauge i {
  position: absolute;
  top: -0.35rem;
  translate: -50%;
  border: 0.45rem solid transparent;
  border-top: 0.7rem solid #ff6b4a;
}

.silk i { position: absolute; inset: 0 auto 0 0; border-radius: inherit; background: #17808a }
.silk span { position: relative }

/* On a phone that's held sideways, the advice moves to the top, so that the pool stays in sight. */
@media (max-height: 500px) and (min-width: 600px) {
  .advice-and-reel { top: 0.75rem; bottom: 0.3rem; align-content: space-between }
  .advice { max-width: calc(100% - 25rem); font-size: 0.95rem }
  .reel { padding: 0.3rem }
  .reel button { min-height: 3.2rem }
  .dial { gap: 0.1rem }
}

/* On the smallest such phone, the advice leaves no room for the label below the button. */
@media (max-height: 500px) and (min-width: 460px) and (max-width: 599px) {
  .pilot { grid-auto-flow: column; align-items: center }
}
