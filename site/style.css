@import "stet/look";

@palette { color: #e0a526 }

:root {
  --gold: #ffc94d;
  --cream: #fff6e0;
  --jade: #5fe0b7;
  --night: #150b24;
  --glass: #150b24d9;
  --edge: #ffc94d40;
  --radius: 10px;
  --font-heading: "Iowan Old Style", Palatino, Georgia, "Liberation Serif", serif;
  background: var(--night);
}

main { position: relative; height: 100dvh; background: var(--night); color: var(--cream); }
button:where(:not(.plain, .ghost)) { background: #3a2552; }
button:hover { filter: brightness(1.15); }
button.primary { background: var(--gold); color: #2b1405; font-weight: 700; }

/* The stage */

/* What lies over the stage is placed by these, so that no part covers another. */
:root {
  --stage-margin: 0.75rem;
  --corner-button: 2.4rem;
  --corner-gap: 0.4rem;
  --move-height: 2.9rem;

  /* From the top, clear of the gauges. */
  --below-gauges: 5.4rem;

  /* From the top, clear of the corner's buttons, and of two lines of advice beside them. */
  --below-corner: calc(var(--below-gauges) + 4.1rem);

  /* From the right, clear of the corner's two buttons. */
  --beside-corner: calc(var(--stage-margin) + 2 * var(--corner-button) + var(--corner-gap) + 0.35rem);

  /* From the right, clear of the music's gauge. */
  --beside-music: 6.5rem;
}

/* Where the picture has the lion, in a window that's wider than it's high. The first two repeat
   head_share and least_height in src/draw/camera.stet, and have to change with them. */
:root {
  --head-x: 38vw;
  --centimeter: calc(100vh / 600);

  /* From the left, clear of the lion's face and of the lettuce over it. */
  --past-lion: calc(var(--head-x) + 78 * var(--centimeter));

  /* From the left, clear of a pole that's a great leap ahead, and then of its label. */
  --past-reach: calc(var(--head-x) + 324 * var(--centimeter) + 3.25rem);
}

.stage { position: relative; height: 100%; overflow: hidden; user-select: none; }
canvas { position: absolute; inset: 0; width: 100%; height: 100%; }
.is-dancing canvas { cursor: pointer; touch-action: none; }

.gauges, .controls { position: absolute; inset-inline: 0; padding: var(--stage-margin); pointer-events: none; }
.gauges { top: 0; display: flex; gap: 0.5rem; }
.controls { bottom: 0; }
.controls, .advice-bar { display: grid; gap: 0.6rem; justify-items: center; }
.controls button { pointer-events: auto; }
.advice-bar button { min-height: 2.6rem; }
.corner { position: absolute; top: var(--below-gauges); right: var(--stage-margin); display: flex; gap: var(--corner-gap); }
.corner button { width: var(--corner-button); height: var(--corner-button); border-color: var(--edge); background: var(--glass); }

.gauge {
  position: relative;
  display: grid;
  align-content: start;
  padding: 0.4rem 0.9rem;
  border: 1px solid var(--edge);
  border-radius: var(--radius);
  background: var(--glass);
  text-align: center;
}
.gauge small { color: #e6d3c0; font-size: 0.7rem; letter-spacing: 0.08em; text-transform: uppercase; }
.gauge strong { color: var(--gold); font-size: 1.6rem; font-variant-numeric: tabular-nums; line-height: 1.3; }
.suspense {
  position: absolute;
  top: calc(100% + 0.4rem);
  padding: 0.15rem 0.6rem;
  border-radius: 1rem;
  background: var(--gold);
  color: #2b1405;
  font-size: 0.8rem;
  font-weight: 700;
  white-space: nowrap;
}

.trust { flex: 0 1 21rem; margin-inline: auto; }
.beads { display: flex; gap: 3px; margin: 0.2rem 0 1.1rem; }
.beads span { position: relative; flex: 1; height: 0.65rem; border-radius: 1rem; background: #ffffff26; }
.beads .lit { background: var(--jade); box-shadow: 0 0 8px #5fe0b780; }
.beads b { position: absolute; top: 120%; left: 50%; translate: -50%; color: #b5a5b5; font-size: 0.7rem; white-space: nowrap; }
.beads .lit b { color: var(--jade); }

.advice { margin: 0; padding: 0.4rem 1.1rem; border-radius: 1.1rem; background: var(--glass); font-size: 1rem; text-align: center; }

/* This has to come after .gauge and .advice, whose background it replaces. */
.urgent { background: #a8142b; }

.moves { display: flex; gap: 0.5rem; }
.moves button { min-height: var(--move-height); padding-inline: 1rem; font-size: 1rem; touch-action: none; }
.moves button:not(.primary) { border-color: var(--edge); background: var(--glass); color: var(--cream); }
.moves button[aria-disabled="true"] { opacity: 0.5; }
.moves button.wanted { border-color: var(--gold); background: #7a3410; box-shadow: 0 0 16px 2px #ffc94db0; }
.wanted kbd { color: inherit; }

@media (pointer: coarse), (max-width: 700px) {
  .moves kbd { display: none; }
}

@media (max-width: 700px) {
  .gauges { flex-wrap: wrap; }
  .gauge { padding-inline: 0.6rem; }
  .gauge strong { font-size: 1.25rem; }
  .trust { flex: 1 1 9rem; }
}

/* In a low, wide window, the poles in reach take all the room from 39vh down to the moves. So the
   advice goes above them, between the lion and the corner's buttons. */
@media (max-height: 720px) and (min-aspect-ratio: 3/2) {
  .controls { top: 0; align-content: end; }
  .advice-bar { position: absolute; inset: var(--below-gauges) var(--beside-corner) auto var(--past-lion); display: flex; gap: 0.3rem; align-items: start; justify-content: center; }
  .advice-bar button { flex: none; padding-inline: 0.5rem; }
}

/* On a sideways phone the lettuce hangs among the gauges, and a low pole's label is just over the moves. */
@media (max-height: 560px) and (min-aspect-ratio: 3/2) {
  .trust { max-width: min(21rem, 100vw - var(--past-lion) - var(--beside-music)); margin-right: 0; }
  .controls { padding-bottom: 0.3rem; }
  .advice { padding: 0.25rem 0.5rem; border-radius: var(--radius); font-size: 0.875rem; line-height: 1.15; }
}

@media (max-width: 700px) and (orientation: portrait) {
  .moves { display: grid; grid-template-columns: repeat(4, 1fr); width: 100%; }
  .moves button { padding-inline: 0; }
  .moves .primary { grid-column: 1 / -1; min-height: 3.6rem; }
}

/* The panel beside the stage, and the dialogs */

.panel {
  position: absolute;
  top: 50%;
  right: 1.5rem;
  translate: 0 -50%;
  display: grid;
  grid-auto-rows: max-content;
  gap: 1rem;
  width: min(26rem, 45%);
  max-height: calc(100% - 1.5rem);
  overflow: auto;
  padding: 1.6rem;
  border: 1px solid var(--edge);
  border-radius: 1rem;
  background: var(--night);
}
.panel h1 { margin: 0; color: var(--gold); font-size: 2.2rem; line-height: 1.1; }
.panel p { margin: 0; }
.opening { position: sticky; bottom: 0; padding-block: 0.4rem; background: var(--night); }
.opening button { min-height: 2.8rem; }
.opening .primary { flex: 1; font-size: 1rem; }
dialog { border-color: var(--edge); background: var(--night); overflow-wrap: anywhere; }
.guide { width: min(50rem, 94vw); max-width: none; --column-width: 14rem; overflow-wrap: normal; }
.guide h2, .errand h2 { color: var(--gold); font-family: var(--font-heading); font-size: 1.8rem; }
.errand button { min-height: 2.75rem; }
.errand .stack { --gap: 0.4rem; }
.errand .stack button { width: 100%; height: auto; white-space: normal; }
.guide .tips { gap: 0.9rem; font-size: 1rem; align-content: start; }

.delay { display: flex; flex-wrap: wrap; gap: 0.4rem 1rem; align-items: center; padding-block: 0.7rem; border-block: 1px solid var(--edge); }
.delay label { flex: 1 1 13rem; }
.delay button { min-width: 7.5rem; }
.delay svg { width: 4.5rem; height: 4.5rem; }
.delay b { color: var(--gold); font-size: 1rem; }

.tips { display: grid; gap: 0.3rem; margin: 0; padding-left: 1.1rem; }
.tips b, .tips ::marker { color: var(--gold); }

.courses { display: grid; gap: 0.4rem; }
.courses .plain {
  display: grid;
  grid-template-columns: 1fr auto;
  gap: 0 0.5rem;
  padding: 0.5rem 0.8rem;
  border: 1px solid #ffffff26;
  border-radius: var(--radius);
  text-align: left;
}
.courses button[aria-pressed="true"] { border-color: var(--gold); background: #ffc94d1f; }
.courses small { color: #d3c2c9; }
.courses .stars { justify-self: end; }
.built { margin-top: -0.6rem; outline: none; }
.build { min-height: 2.8rem; }
.built [role="alert"] { color: #ff9aa5; }
.kept { display: flex; gap: 0.3rem; align-items: center; }
.kept .plain { flex: 1; min-width: 0; overflow-wrap: anywhere; }

.stars { display: inline-flex; gap: 0.1em; color: #ffffff50; }
.stars span { display: flex; }
.stars svg { width: 1.1em; height: 1.1em; }
.stars .lit svg { color: var(--gold); fill: currentColor; }

@media (orientation: portrait) {
  main:has(.panel) { height: auto; }
  main:has(.panel) .stage { height: 50dvh; }
  .panel { position: static; translate: none; width: auto; max-height: none; overflow: visible; padding: 1.2rem; border: 0; }
}

/* The replay. Its card is a panel, so these rules have to come after the panel's. */

.player {
  display: flex;
  flex-wrap: wrap;
  gap: 0.4rem 1.1rem;
  align-items: center;
  padding: 0.5rem 1rem 0.5rem 0.5rem;
  border: 1px solid var(--edge);
  border-radius: var(--radius);
  background: var(--glass);
}
.player input[type="range"] { flex: 1 1 16rem; width: auto; }
.card-button { min-width: 11.5rem; }

/* A slider follows a finger without waiting for a click, so dropping that isn't enough. */
.is-settling input { pointer-events: none; }

@media (max-width: 900px) {
  .card-button { min-width: 0; padding-inline: 0.5rem; }
  .card-button span { display: none; }
}

.scorecard { gap: 0.7rem; padding-block: 1.2rem; }
.scorecard.away { visibility: hidden; }
.scorecard h1 { font-size: 1.8rem; outline: none; }
.scorecard :is(div, table, thead, tr, td, th) { background: none; }
.scorecard :is(td, th) { height: auto; padding-block: 0.25rem; }
.total { display: flex; gap: 0.6rem; align-items: center; font-size: 1.25rem; }
.total .stars { margin-left: auto; }

/* The gauges, the card and the player each have a row, so that none can cover another. */
@media (orientation: landscape) {
  .is-replay { display: grid; grid-template: auto minmax(0, 1fr) auto / 100%; }
  .is-replay .stage { position: absolute; inset: 0; }
  .is-replay .gauges { position: relative; }
  .scorecard { position: relative; top: 0; translate: none; grid-row: 2; place-self: center end; max-height: 100%; }
  .player { position: relative; grid-row: 3; margin: var(--stage-margin); }
  .player input[type="range"] { flex-basis: 4rem; min-width: 0; }
}

/* The card is under the stage, which takes its room when it's put away. */
@media (orientation: portrait) {
  .player { border: 0; padding: 0.75rem 1.2rem 0; }
  main:has(.away) { display: grid; grid-template: minmax(0, 1fr) auto / 100%; height: 100dvh; }
  main:has(.away) .stage { height: auto; }
  main:has(.away) .player { padding-bottom: 0.75rem; }
  .scorecard.away { display: none; }
}

/* Stet's notice, such as of a failed save. It's outside <main>, or else in the open dialog. Its usual
   place is the foot of the window, where the stage has its controls, so there it goes in the sky. */

#notices { border: 1px solid var(--gold); background: var(--night); color: var(--cream); }
#notices button { min-height: 2.4rem; padding-inline: 0.6rem; color: var(--cream); text-decoration: none; }
:is(.is-dancing, .is-replay) ~ #notices { position: absolute; inset: var(--below-corner) var(--stage-margin) auto auto; max-width: calc(100vw - 2 * var(--stage-margin)); }

@media (orientation: landscape) {
  .is-replay ~ #notices { inset: var(--below-gauges) auto auto var(--stage-margin); max-width: 45vw; }
}

/* A sideways phone has no sky to spare, so it goes to the right of the poles in reach, just over the moves. */
@media (max-height: 560px) and (min-aspect-ratio: 3/2) {
  .is-dancing ~ #notices {
    inset: auto var(--stage-margin) calc(var(--move-height) + 0.7rem) auto;
    max-width: calc(100vw - var(--past-reach) - var(--stage-margin));
    padding-inline: 0.4rem;
    font-size: 0.8rem;
    line-height: 1.15;
  }
  .is-dancing ~ #notices p { flex-wrap: wrap; gap: 0.3rem; justify-content: center; margin-block: 0.4rem; text-align: center; }
}

/* Stet makes room for it under the page. That would let the stage scroll, and move the plan when it
   went, so the builder makes its own room. */
body:has(> main:not(.is-title)) { padding-bottom: 0; }
.is-building:has(~ #notices:popover-open) { --notice-room: 6rem; }

/* The builder */

.is-building { height: auto; min-height: 100dvh; }

.workshop, .invitation { --spot: 3.5rem; }
.workshop { display: flex; flex-direction: column; gap: 0.6rem; min-height: 100dvh; padding: 0.75rem 0.75rem calc(0.75rem + var(--notice-room, 0rem)); }
.workshop header, .workshop footer, .tools { display: flex; flex-wrap: wrap; gap: 0.4rem 1rem; align-items: center; }
.workshop button:not(.spot) { min-height: 2.75rem; }
.workshop h1 { margin: 0 auto 0 0; color: var(--gold); font-size: 1.6rem; outline: none; }
.workshop :is(header, footer) p { margin: 0; }
.workshop [role="alert"] { flex-basis: 100%; color: #ff9aa5; }
.workshop [aria-pressed="true"] { background: var(--gold); color: #2b1405; }
.name, .drum { display: flex; gap: 0.5rem; align-items: center; }
.name { flex: 0 1 20rem; }
.name input { min-width: 0; min-height: 2.75rem; font-size: 1rem; }

.ruling { display: flex; flex: 1 1 18rem; flex-wrap: wrap; gap: 0 0.8rem; align-items: center; min-height: 2.75rem; font-size: 1rem; }
.is-ready { color: var(--jade); font-size: 1.3rem; }
.thresholds { color: #d3c2c9; }
.is-faulty { color: #ffb3bb; }

.workshop .refusal { position: sticky; inset-block: 0 var(--notice-room, 0rem); z-index: 2; flex: none; margin: 0; padding: 0.4rem 0.8rem; border-radius: var(--radius); background: #a8142b; color: var(--cream); pointer-events: none; }

.tools { gap: 0.35rem; }
.tools .row { margin-left: auto; gap: inherit; }
.tools button { min-width: 2.75rem; font-size: 1rem; }
.tools small { flex-basis: 100%; color: #d3c2c9; }

.preview { position: relative; flex: none; overflow: hidden; border-radius: var(--radius); }

/* The plan mustn't move under a finger, which takes all of these. src/views/steady_page.stet keeps
   the page from scrolling when what's under the plan gets shorter, and --notice-room, above, leaves
   that to it when a notice goes. Nothing over the plan changes height: the picture goes by the
   window's, and a refused name's reason lies over the picture. Nor may the browser move the plan, to
   follow something under it or to fit a scroll bar. */
.preview { height: max(8rem, 100dvh - 25.5rem); }
.workshop header { position: relative; }
.workshop header [role="alert"] { position: absolute; inset: 100% 0 auto; z-index: 1; padding-block: 0.4rem; background: var(--night); }
:root:has(.is-building) { overflow-anchor: none; scrollbar-gutter: stable; }

.invitation:has(.plan) { width: min(62rem, 96vw); max-width: none; }
.invitation .preview { height: clamp(6rem, 100dvh - 32rem, 22rem); }
.invitation .spot { cursor: default; }

.plan { flex: none; overflow-x: auto; scroll-padding-inline: 5rem 1.5rem; border-radius: var(--radius); background: #24143a; user-select: none; }
.plan > div { display: flex; width: max-content; }
.plan b { position: sticky; left: 0; z-index: 1; display: grid; place-items: center; width: 3.5rem; background: #24143a; font-size: 0.8rem; }
.ruler span { width: var(--spot); color: #b5a5b5; font-size: 0.7rem; text-align: center; }
.spot { position: relative; display: grid; place-items: center; width: var(--spot); height: var(--spot); border: 1px solid #ffffff14; border-radius: 0; outline-offset: -2px; touch-action: manipulation; }
.spot span { display: grid; place-items: center; width: calc(0.62 * var(--spot)); aspect-ratio: 1; border-radius: 50%; color: #1d0a04; font-size: 1rem; font-weight: 700; }
.spot small { position: absolute; bottom: -1px; padding-inline: 2px; border-radius: 3px; background: var(--glass); color: var(--jade); font-size: 0.65rem; line-height: 1.1; }
.spot.marked { background: #ff4d5e50; box-shadow: inset 0 0 0 3px #ff4d5e; }
.has-envelope::after { content: ""; position: absolute; top: 6%; right: 8%; width: 22%; height: 30%; border: 1px solid var(--gold); background: #d92b2b; }

@media (max-width: 700px), (max-height: 560px) {
  .workshop, .invitation { --spot: 2.75rem; }
  .workshop h1 { font-size: 1.2rem; }
  .preview { height: max(8rem, 100dvh - 40rem); }
}

@media (max-height: 560px) {
  .invitation .preview { display: none; }
}

@media (pointer: coarse) {
  .key-hint { display: none; }
}
