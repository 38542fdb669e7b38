@import "stet/look";
@palette { color: #e8b866; gray: cool }

:root { --font-heading: "Iowan Old Style", "Palatino Linotype", Palatino, Georgia, serif; }
html, body { height: 100%; overflow: hidden; background: #101830; }
canvas { position: fixed; inset: 0; width: 100%; height: 100%; touch-action: none; cursor: crosshair; transition: opacity 1s; }
canvas.faded { opacity: 0; }

/* Text lies over the picture, and lets presses through to the slopes beneath it. If there's too much
   for the window, it runs off the top, so that the buttons stay where they are. */
main { position: fixed; inset: 0; display: flex; flex-direction: column; justify-content: flex-end; }
main > header, main > footer {
  position: relative; display: flex; gap: 0.5rem 2rem; padding: 1rem 1.5rem;
  justify-content: space-between; color: #fdf6ea; text-shadow: 0 1px 6px #0a1230;
  pointer-events: none; user-select: none;
}
main > header { min-height: 0; flex-wrap: wrap; padding-bottom: 2.5rem; background: linear-gradient(#0a1230a0, transparent); }
main > footer { align-items: end; padding-top: 2.5rem; background: linear-gradient(transparent, #0a1230b0); }

h1 { margin: 0; font: 400 1.7rem/1.2 var(--font-heading); letter-spacing: 0.02em; }
hgroup p { margin: 0; color: inherit; }

.tally { display: flex; gap: 1.5rem; margin: 0; white-space: nowrap; }
.tally div { display: flex; flex-direction: column-reverse; justify-content: start; text-align: center; }
.tally dt { color: inherit; font-size: 0.7rem; letter-spacing: 0.08em; text-transform: uppercase; }
.tally dd { margin: 0; font: 1.5rem/1.3 var(--font-heading); font-variant-numeric: lining-nums tabular-nums; }
.urgent { color: #ffb08a; }

.advice { margin: 0; font: italic 1.15rem/1.5 var(--font-heading); }
.toolbar { display: flex; flex: none; max-width: 100%; gap: 0.25rem; text-shadow: none; }
.toolbar button { flex-shrink: 1; min-width: 0; color: inherit; pointer-events: auto; }
.toolbar .unneeded { visibility: hidden; }
.toolbar button[aria-pressed="true"] { color: #101830; background: #f3d9a4; }
/* The markers line the part of the picture that's between the heading and the footer. Those at the
   sides are up in the sky, since the skyline is where cranes are stranded. */
.markers { position: relative; flex: 1; margin: -2rem 0.5rem; pointer-events: none; }
.marker {
  position: absolute; min-height: 2.75rem; gap: 0.25rem; pointer-events: auto; user-select: none;
  color: #101830; background: #ffb08a; border: none; border-radius: 1.5rem; font-weight: 600; font-size: 1rem;
}
.marker:hover { background: #ffcdb3; }
.at-left, .at-right { top: 15%; }
.at-top, .at-bottom { left: calc(50% - 2rem); }
.at-left { left: 0; }
.at-right { right: 0; flex-direction: row-reverse; }
.at-top { top: 0; }
.at-bottom { bottom: 0; }
.portrait h2 { margin: 0; font: 400 1.3rem var(--font-heading); color: #f3d9a4; }
.portrait p { margin: 0; }
/* No crest, or crane on it, reaches the top 35% of a window, or the top 39% of a tall one. */
.ending { position: fixed; inset: auto 1rem 65%; text-shadow: 0 1px 8px #0a1230; text-align: center; color: #fdf6ea; }
.ending h2 { margin: 0; font: 400 2.2rem/1.2 var(--font-heading); }
.ending button { text-shadow: none; }
.ending p { margin: 0.25rem 0 0.75rem; font: italic 1.15rem var(--font-heading); }
.notice { position: fixed; inset: 40% 0 auto; text-align: center; }
.toast, dialog { background: #141d40; border-color: #34406e; }
dialog h2:focus { outline: none; }
.toasts { --toasts-inset: 5.5rem 1rem auto auto; }

@media (max-width: 640px) {
  main > header, main > footer { padding-inline: 1rem; }
  main > footer { flex-direction: column; align-items: center; text-align: center; }
  .tally { gap: 0.7rem; }
  .tally dt { font-size: 0.6rem; letter-spacing: 0; }
  .tally dd, .advice { font-size: 1rem; }
}

@media (max-aspect-ratio: 5/4) {
  .ending { bottom: 61%; }
}

@media (max-height: 599px), (max-width: 899px) and (max-height: 719px) {
  .ending { display: flex; flex-wrap: wrap; gap: 0.5rem 1.5rem; justify-content: center; align-items: center; }
  .ending h2 { font-size: 1.15rem; }
  .ending p { margin: 0; font-size: 0.9rem; }
}

/* Here the tally would wrap, and take up all of the sky. */
@media (max-width: 899px) and (max-height: 539px) {
  main:has(.ending) .tally { display: none; }
}
