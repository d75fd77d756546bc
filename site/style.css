@import "stet/look";

@palette { color: #b3202a; gray: warm }

:root {
  --font-sans: Georgia, "Times New Roman", serif;
  --radius: 3px;
  --newsprint: #f3ecdc;
  --ink: #17161d;
  --bar-height: 48px;
  --zoom-buttons-height: 2.5rem;
}

html, body { margin: 0; height: 100%; overflow: hidden; }

main {
  position: fixed;
  inset: 0;
  display: grid;
  grid-template: minmax(0, 1fr) var(--bar-height) / minmax(0, 1fr);
  color: var(--ink);
  background: #86532b;
}

/* The canvas fills the stage. The help and the other notices keep to one side of it, and the
   opening view puts its story in the clearing. That stays the same size when they close, so nothing
   moves under a finger. */
.stage {
  position: relative;
  display: grid;
  grid-template: "notices clearing" minmax(0, 1fr) / min(15.5rem, 45%) minmax(0, 1fr);
}

.story-clearing { grid-area: clearing; }

/* A trail may run into any corner, so its clearing stops short of the zoom buttons. */
.trail-clearing { grid-area: clearing; margin-bottom: var(--zoom-buttons-height); }

.stage canvas { position: absolute; width: 100%; height: 100%; touch-action: none; cursor: grab; outline-offset: -3px; }
.stage canvas:active { cursor: grabbing; }

/* The keys act on the middle of the view, so this shows where that is. */
.stage:has(canvas:focus-visible)::after {
  content: "";
  position: absolute;
  inset: calc(50% - 20px);
  border: 2px solid var(--ink);
  border-radius: 50%;
  outline: 2px solid var(--newsprint);
  pointer-events: none;
}

.stage:not(:has(canvas:focus-visible)) .keys { display: none; }

/* The bar has no room to spare, so it stops growing with the browser's text. Its sizes are all in
   --bar-rem, including those that the look would give it in rem. */
footer {
  --bar-rem: min(1rem, 16px);
  display: grid;
  grid-template-columns: calc(16.5 * var(--bar-rem)) minmax(0, 1fr) auto;
  align-items: center;
  gap: var(--bar-rem);
  padding: 0 calc(0.5 * var(--bar-rem)) 0 var(--bar-rem);
  font-size: calc(0.875 * var(--bar-rem));
  border-top: 3px double var(--ink);
  background: var(--newsprint);
  white-space: nowrap;
}

.census { display: flex; gap: 0 calc(0.75 * var(--bar-rem)); margin: 0; white-space: nowrap; font-variant-numeric: tabular-nums; }
.census time { font-weight: bold; }
.census span { font-style: italic; }
.latest { display: block; font-size: 1em; white-space: nowrap; overflow: hidden; text-overflow: ellipsis; text-align: center; font-weight: bold; letter-spacing: 0.04em; }
.actions { display: flex; gap: 2px; }
.actions button { min-height: calc(1.625 * var(--bar-rem)); font-size: 0.93em; }

@media (pointer: coarse) {
  footer { font-size: var(--bar-rem); }
  .actions button { min-height: calc(2.25 * var(--bar-rem)); font-size: 0.875em; }
}

.notices {
  grid-area: notices;
  position: relative;
  display: flex;
  flex-direction: column;
  align-items: start;
  gap: 0.5rem;
  padding: 0.75rem 0.25rem 0.25rem 0.75rem;
  pointer-events: none;
}

.notice {
  max-width: 18rem;
  overflow-y: auto;
  margin: 0;
  padding: 0.6rem 0.8rem;
  background: var(--newsprint);
  box-shadow: 1px 3px 10px #0007;
  rotate: -1deg;
  pointer-events: auto;
}

.notice h2 { margin: 0; font-size: 1.05rem; border-bottom: 1px solid var(--ink); }
.notice p { margin: 0.4rem 0; font-size: 0.9rem; line-height: 1.3; }

.erratum { flex: none; display: flex; align-items: center; padding: 0 0.2rem 0 0.6rem; border-left: 0.2rem solid #b3202a; }
.erratum button { flex: none; }

/* A toast keeps clear of the bar and the zoom buttons. */
.toasts { --toasts-inset: auto auto calc(var(--bar-height) + 0.25rem) 0.5rem; width: min(14rem, 100vw - 8rem); }
.toast { padding-block: 0.2rem; color: var(--ink); background: var(--newsprint); }

/* The last row is for the zoom buttons. */
@media (orientation: portrait) {
  .stage { grid-template: "notices" min(16rem, 50%) "clearing" minmax(0, 1fr) "." var(--zoom-buttons-height) / minmax(0, 1fr); }
  .trail-clearing { margin-bottom: 0; }
}

@media (orientation: portrait), (max-height: 500px) {
  .notice { padding-block: 0.3rem; }
  .notice p { margin: 0.2rem 0; font-size: 0.8rem; line-height: 1.2; }
}

@media (max-width: 1160px) {
  .actions span { display: none; }
}

@media (width > 700px) {
  #latest-story { display: none; }
}

@media (max-width: 700px) {
  footer { grid-template-columns: minmax(0, 1fr) auto; gap: 0; }
  .census { flex-direction: column; font-size: calc(0.8 * var(--bar-rem)); line-height: 1.2; }
  .latest { display: none; }
}

/* The buttons get a row of their own. */
@media (max-width: 480px) {
  :root { --bar-height: 72px; }
  footer { grid-template-columns: minmax(0, 1fr); align-content: space-evenly; padding: 0 calc(0.5 * var(--bar-rem)); }
  .census { flex-direction: row; justify-content: center; font-size: calc(0.875 * var(--bar-rem)); }
  .actions { justify-content: space-evenly; }
}
