@import "stet/look";
@palette { color: #f08a2c; gray: warm }

:root { --radius: 10px; --font-size: 14px; --font-heading: Georgia, "Times New Roman", serif; }

html, body { height: 100%; overflow: hidden; background: #120d0c; }
main { user-select: none; -webkit-user-select: none; }
canvas { position: fixed; inset: 0; width: 100%; height: 100%; touch-action: none; }

/* This is one centimeter of the studio, as stage.stet's camera shows it. */
main { --cm: min(100dvh / 64, 100vw / 54); }

.placard {
  position: fixed;
  top: calc(50% - 13 * var(--cm));
  left: 1.5rem;
  color: #f6e9da;
  text-shadow: 0 1px 4px black;
  pointer-events: none;
}
.placard h1 { margin: 0 0 0.4rem; font-size: 1.5rem; font-weight: 400; }

.readout {
  display: inline-grid;
  grid-template-columns: auto auto;
  gap: 0 0.6rem;
  margin: 0 0.6rem 0 0;
  font-size: 0.8rem;
  font-variant-numeric: tabular-nums;
  white-space: nowrap;
}
.readout dt { color: #bfab9a; font-size: inherit; }
.readout dd { width: 7em; margin: 0; }
.readout .weight { width: 3.6em; text-align: right; }

.key-hint { margin: 0.2rem 0 0; color: #bfab9a; font-size: 0.8rem; }
@media (hover: none), (max-aspect-ratio: 0.54) { .key-hint { display: none; } }

.dock {
  position: fixed;
  inset: auto 0.5rem 0.75rem;
  display: grid;
  justify-items: center;
  gap: 0.5rem;
  pointer-events: none;
}

/* The link is level with the last line of advice, so it stays put however many there are. */
.caption {
  display: flex;
  align-items: last baseline;
  gap: 0.8rem;
  width: min(100% - 1rem, 54rem);
  margin: 0;
  color: #f6e9da;
  text-shadow: 0 1px 4px black;
}
.caption span { flex: 1; font: italic 1.1rem var(--font-heading); }
.caption button { pointer-events: auto; }

.controls { display: flex; flex-wrap: wrap; justify-content: center; gap: 0.4rem; }
.hand-controls { display: contents; }
.controls [role="group"] {
  display: flex;
  flex: none;
  align-items: center;
  gap: 2px;
  padding: 4px;
  border: 1px solid #ffffff1a;
  border-radius: 14px;
  background: #17110fe0;
  pointer-events: auto;
}
.controls button {
  flex-direction: column;
  gap: 2px;
  width: 3.6rem;
  height: 3.1rem;
  padding: 0;
  font-size: 0.75rem;
}
.controls button svg { width: 20px; height: 20px; }
.controls .primary { touch-action: none; }
.controls button.working { box-shadow: 0 0 0 2px #ffd9a0, 0 0 16px #ff8c2a; }
.controls button[aria-pressed="true"] { color: #ffd9a0; background: #ffffff26; }

.controls .swatch { width: 1.75rem; min-width: 0; }
.swatch span { width: 0.9rem; height: 2.2rem; border-radius: 1rem; box-shadow: inset 3px 1px 3px #fff7, inset -3px -1px 4px #0007; }
.swatch .lace { background-image: repeating-linear-gradient(140deg, transparent 0 3px, #4a423c 3px 5px); }

.sliders { display: grid; padding: 0 0.5rem; font-size: 0.75rem; }
.sliders label { display: flex; justify-content: space-between; align-items: center; font-size: inherit; }
.sliders input { width: 6.5rem; height: 1.5rem; min-height: 0; margin: 0; }

.no-gpu { position: fixed; inset: 45% 1rem auto; text-align: center; }

/* On a phone, the controls shrink to keep clear of the glass. */
@media (max-width: 1120px), (max-height: 600px) {
  .placard { left: 0.75rem; }
  .placard h1 { margin: 0; font-size: 1.1rem; }
  .readout, .key-hint { font-size: 0.7rem; line-height: 1.3; }
  .dock { bottom: 0.3rem; gap: 0.2rem; }
  .caption span { font-size: 0.85rem; }
  .caption button { font-size: 0.75rem; }
  .controls { gap: 0.2rem; }
  .controls [role="group"] { gap: 0; padding: 2px; }
  .controls button { width: 2.5rem; min-width: 0; height: 2.5rem; min-height: 0; font-size: 0.65rem; }
  .controls button svg { width: 16px; height: 16px; }
  .controls .swatch { width: 1.5rem; }
  .swatch span { height: 1.8rem; }
  .sliders input { width: 4.5rem; height: 1.25rem; }
}

/* The tools and the colors share one row, so that the controls stay clear of the placard. */
@media (max-width: 450px) {
  .dock { inset-inline: 0.25rem; }
  .controls [aria-label="Tools"] button { width: 9vw; }
  .controls .swatch { width: 5.5vw; }
}

/* The second row has to hold Pause too. */
@media (max-width: 350px) {
  .sliders { padding: 0 0.2rem; }
  .sliders input { width: 3rem; }
}

/* A tall window has room for the placard on the floor. */
@media (max-aspect-ratio: 0.54) {
  .placard { top: calc(50% + 23 * var(--cm)); right: 0.75rem; text-align: center; }
  .readout { text-align: left; }
}

@media (max-height: 500px) {
  .placard h1 { display: none; }
  .dock { grid-template-columns: 100%; }
  .controls { flex-wrap: nowrap; max-width: 100%; }

  /* Pause stays in view, since a touch that scrolled the others would take the pipe. */
  .hand-controls { display: flex; gap: inherit; overflow-x: auto; pointer-events: auto; }
}

/* In a window this short, the question's answers lie over the controls. */
@media (max-height: 19.5rem) {
  .dock.just-answered * { pointer-events: none !important; }
}
