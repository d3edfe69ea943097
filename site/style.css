@import "stet/look";

@palette { color: #b8431f; gray: warm }

:root {
  --font-heading: "Iowan Old Style", "Palatino Linotype", Palatino, Georgia, "Liberation Serif", serif;
  --paper: #f9f0da;
  --rule: #e0d0a8;
  --ink: #15323f;
  --rust: #b8431f;
  --gold: #ffd257;
}

body { background: #0a3f68; overflow: hidden }
main, #sea { position: fixed; inset: 0; width: 100%; height: 100%; max-width: none }

/* Fingers on the water and the controls play the game, but they can always undo a zoom. */
main { --gestures: none }
main.zoomed { --gestures: pinch-zoom }
#sea { touch-action: var(--gestures); -webkit-user-select: none; user-select: none }

h1, h2, h3, p { margin: 0 }

.paper {
  border-radius: 1rem;
  background: var(--paper);
  color: var(--ink);
  box-shadow: 0 1rem 3rem rgb(4 30 48 / 0.45);
}

@media (hover: none) {
  .for-keys { display: none }
}
