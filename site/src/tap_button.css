.pair { display: flex; gap: 0.4rem }
.pair button { position: relative }

/* tap_button.stet explains this unseen edge. Between the two buttons, each has half of the gap. */
.roomy button::before { content: ""; position: absolute; inset: calc(-1 * var(--landing-margin)) }
.roomy button:first-child::before { right: -0.2rem }
.roomy button:last-child::before { left: -0.2rem }
