@import "stet/look";

@palette { color: #f0b73f; gray: cool }

:root {
  --night: #0e1a20;
  --cream: #f6eeda;
  --brass: #f0b73f;
  --font-heading: "Iowan Old Style", "Palatino Linotype", Palatino, Georgia, "Liberation Serif", serif;
  --font-size: 16px;
  --radius: 10px;
  background: var(--night);
}

body { margin: 0; background: var(--night); }

/* The view floats in the dark, well away from any straight edge that would show what's level. */
main {
  --scope: min(100dvh - 4.5rem, 100vw - 32rem, 62rem);
  display: grid;
  grid-template-columns: var(--scope) minmax(0, 24rem);
  gap: clamp(2.5rem, 5vw, 5rem);
  place-content: center;
  align-items: center;
  box-sizing: border-box;
  min-height: 100dvh;
  padding: 1.5rem 2rem;
  color: var(--cream);
  background: var(--night);
  outline: none;
}

.scope { position: relative; }

.scope canvas {
  display: block;
  width: 100%;
  height: auto;
  aspect-ratio: 1;
  border-radius: 50%;
  box-shadow: 0 0 0 5px var(--night), 0 0 0 7px #b98c36, 0 0 7rem #ffdf9f1c;
}

@media (max-width: 54rem), (orientation: portrait) {
  main {
    --scope: min(100vw - 2rem, 56dvh);
    grid-template-columns: minmax(0, 32rem);
    gap: 1.4rem;
    align-content: start;
    padding: 1.1rem 1rem 2rem;
  }

  .scope { width: var(--scope); justify-self: center; }
}
