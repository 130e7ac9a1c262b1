@import "stet/look";

@palette { color: #f0b73f; gray: cool }

:root {
  --night: #0e1a20;
  --cream: #f6eeda;
  --haze: #b4c3c6;
  --brass: #f0b73f;
  --font-heading: "Iowan Old Style", "Palatino Linotype", Palatino, Georgia, "Liberation Serif", serif;
  --font-size: 16px;
  --radius: 10px;
  background: var(--night);
}

body { margin: 0; background: var(--night); }

/* The view floats in the dark, well away from any straight edge that would show what's level. */
main {
  --scope: min(100dvh - 4.5rem, 100vw - 32rem, 62rem);
  display: grid;
  grid-template-columns: var(--scope) minmax(0, 24rem);
  grid-template-rows: auto 1fr;
  gap: 1rem clamp(2.5rem, 5vw, 5rem);
  justify-content: center;
  align-items: center;
  box-sizing: border-box;
  min-height: 100dvh;
  padding: 1.5rem 2rem;
  color: var(--cream);
  background: var(--night);
  outline: none;
}

h1 { grid-area: 1 / 2; margin: 0.75rem 0 0; font-size: 1.35rem; color: var(--brass); scroll-margin: 3rem; }
.panel h2 { margin: 0; font-family: var(--font-heading); font-size: clamp(1.6rem, 2.6vw, 2.25rem); line-height: 1.12; font-weight: 600; outline: none; }

.scope { grid-area: 1 / 1 / 3; position: relative; user-select: none; }
.scope.loose { cursor: ns-resize; touch-action: none; }

.scope canvas {
  display: block;
  width: 100%;
  height: auto;
  aspect-ratio: 1;
  border-radius: 50%;
  box-shadow: 0 0 0 5px var(--night), 0 0 0 7px #b98c36, 0 0 7rem #ffdf9f1c;
}

.panel { grid-area: 2 / 2; display: grid; gap: 1rem; padding-bottom: 2.5rem; }
.panel p { margin: 0; line-height: 1.5; }
.panel button { min-height: 2.75rem; touch-action: manipulation; }
.panel button:not(.primary, .ghost) { background: #ffffff14; }
.panel button:not(.primary, :disabled):hover { background: #ffffff26; }
.panel .primary { min-height: 3.25rem; font-size: 1.05rem; font-weight: 600; }

.eyebrow { font-size: 0.8rem; letter-spacing: 0.12em; text-transform: uppercase; color: var(--haze); }

/* A message keeps its room, so that the buttons below it don't jump about. */
.message { display: grid; gap: 0.6rem; align-content: start; min-height: 6.75rem; }
.message.tall { min-height: 7.75rem; }
.message p { color: var(--haze); }

.progress { display: flex; justify-content: space-between; gap: 2px; margin: 0; padding: 0; list-style: none; counter-reset: stretch; }

.progress li {
  display: grid;
  place-items: center;
  align-content: center;
  flex: 0 1 2.6rem;
  aspect-ratio: 1;
  counter-increment: stretch;
  margin: 0;
  font-size: 0.75rem;
  line-height: 1;
  border: 1.5px solid #ffffff24;
  border-radius: 50%;
}

.progress small { font-size: 0.65rem; line-height: 1; color: var(--haze); }
.progress li:empty::before { content: counter(stretch); color: #8b9ca0; }
.progress li:not(:empty) { background: #ffffff14; }
.progress li[aria-current] { border-color: var(--brass); }

.nudges { display: grid; grid-template-columns: repeat(4, 1fr); gap: 0.5rem; }
.nudges button { padding-inline: 0; }

.choices { display: flex; flex-wrap: wrap; gap: 0.5rem; }
.choices button { flex: 1; white-space: nowrap; }
.choices .complete { flex: 1 1 auto; align-self: center; text-align: center; color: var(--haze); }
.choices input { width: 100%; }

.switches { display: grid; grid-template-columns: repeat(auto-fit, minmax(max(8.5rem, 40%), 1fr)); gap: 0.2rem 0.5rem; margin: 0; padding: 0; border: 0; }
.switches legend { margin-bottom: 0.3rem; padding: 0; font-weight: 400; }
.switches label { align-items: center; min-height: 2.25rem; margin: 0; font-size: 0.92rem; cursor: pointer; }

.pulls { display: grid; gap: 0.75rem; margin: 0; padding: 0; list-style: none; }
.pulls li { display: grid; grid-template-columns: 1fr auto; gap: 0.3rem; margin: 0; }
.bar { grid-column: 1 / 3; height: 0.55rem; background: #ffffff12; border-radius: 1rem; }
.bar div { height: 100%; background: #7d979d; border-radius: inherit; }
.strongest { color: var(--brass); }
.strongest .bar div { background: var(--brass); }

.figures { display: flex; justify-content: space-between; gap: 1rem; margin: 0.25rem 0 0; }
.figures div { display: grid; align-content: space-between; }
.figures dt { font-size: 0.8rem; color: var(--haze); }
.figures dd { margin: 0; white-space: nowrap; font-size: 1.2rem; font-weight: 600; }

/* A round's label covers its whole row, so a click anywhere on that chooses it. */
.rounds { container-type: inline-size; margin: 0; padding: 0; }
.rounds :is(th, td) { height: auto; padding: 0.2rem 0.3rem; font-size: 0.8rem; line-height: 1.2rem; white-space: normal; vertical-align: middle; }
.rounds th { color: var(--haze); font-weight: 400; }
.rounds tr { position: relative; --row-background: var(--night); }
.rounds tr:has(:checked) { color: var(--brass); --row-background: #2e3024; }
.rounds label { display: flex; align-items: center; gap: 0.4rem; margin: 0; font: inherit; color: inherit; }
.rounds label::after { content: ""; position: absolute; inset: 0; cursor: pointer; }
.rounds input { margin: 0; }

/* Where some figures would wrap, they all do. */
@container (max-width: 23rem) {
  .rounds :is(th, td) { padding-inline: 0.2rem; line-height: 1.05rem; word-spacing: 100vw; }
}

/* The findings close up to make room for the rounds. */
.panel:has(.rounds) { gap: 0.6rem; padding-bottom: 0; }
.panel:has(.rounds) h2 { font-size: 1.5rem; }
.panel:has(.rounds) .message { gap: 0.3rem; min-height: 0; }
.panel:has(.rounds) .pulls { gap: 0.3rem; }
.panel:has(.rounds) .pulls li { gap: 0.1rem; }

/* Stet's notice of a failed save covers the bottom of the window, so our warnings go to its top. */
.toasts:has([data-kind="warning"]) { --toasts-inset: 1rem 1rem auto auto; }

/* For the same reason, this lifts a notice from beside its button to the top of the panel. */
.panel-top { order: -1; }

.hint { font-size: 0.85rem; color: var(--haze); }
.keys { display: flex; justify-content: space-between; }

@media (hover: none) {
  .keys { display: none; }
}

/* A phone on its side keeps the view in sight while the words scroll past. */
@media (orientation: landscape) and (max-height: 32rem) and (min-width: 35rem) {
  main { --scope: min(100dvh - 2rem, 48vw, 100vw - 20rem); gap: 0.4rem 2rem; padding: 0.4rem 1.25rem; }
  h1 { font-size: 1.1rem; margin: 0; }
  .scope { position: sticky; top: 1rem; align-self: start; margin-top: 0.6rem; }
  .panel { gap: 0.5rem; padding-bottom: 0; }
  .message { min-height: 5.4rem; gap: 0.3rem; }
}

@media (orientation: portrait), (max-width: 34.99rem), (max-width: 54rem) and (min-height: 32.01rem) {
  main {
    --scope: min(100vw - 2rem, max(100svh - 22.5rem, 16rem));
    grid-template-columns: minmax(0, 32rem);
    grid-template-rows: none;
    gap: 1.25rem;
    align-content: start;
    padding: 0.6rem 1rem 1rem;
  }

  h1, .scope, .panel { grid-area: auto; }
  h1 { margin: 0; font-size: 1.1rem; text-align: center; }
  .scope { width: var(--scope); justify-self: center; }
  .panel { gap: 0.7rem; padding-bottom: 0.5rem; }
  .message { min-height: 5.4rem; gap: 0.4rem; }
  .message.tall { min-height: 6.75rem; }

  /* The ring moves down to the list of rounds, so that a choice there can be seen. */
  main:has(.rounds) { gap: 0.7rem; }
  main:has(.rounds) .scope { order: 1; margin-block: 0.6rem; }
  .panel:has(.rounds) { display: contents; }
  .rounds, .rounds ~ * { order: 2; }
}
