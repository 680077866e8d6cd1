/* There are four layouts. A window gets the last one that fits it, and each builds on those above.

   Wide       Any window. The cards stand beside the slab.
   Small      Up to 860px or 50em wide, or under 600px tall. The cards go under the slab.
              If it's short too, the quotes go.
   Sideways   Under 600px tall, and at least 35em wide. The cards are beside the slab again.
   Column     Under 21em wide, with large text. The slab, the note and the cards are in one column.

   Whatever has to hold words is measured in rems or ems, so that it grows with the browser's font.
   Pixels only choose the kind of screen, and the page scrolls if large text needs more room.

   Large text is a font over 16 pixels. A media query can't ask for the font's size, but its em is
   that size. So (1em - 16px) * 10000 is 0 or less for the usual font or a smaller one, and at least
   10,000 pixels for one of 17 or more. So `width < calc(…)` holds for no window, or for all. */
@import "stet/look";

@palette { color: #b4500f; gray: warm }

:root {
  --radius: 10px;
  --font-heading: "Iowan Old Style", "Palatino Linotype", Palatino, Georgia, serif;
  --paper: #fff6e4;
  --paper-shade: #f3e3c3;
  --ink: #3a1f0d;
  --faint-ink: #765436;
  --caramel: #e39420;
  --good: #2c6e33;
  --bad: #b02c1c;
}

/* ==== Wide, and all that the layouts share ==== */
.game {
  display: grid;
  grid-template: auto minmax(0, 1fr) auto / minmax(0, 1fr);
  height: 100dvh;
  min-height: 37.5rem;
  background: var(--paper);
  color: var(--ink);
}

.masthead {
  display: flex;
  align-items: center;
  justify-content: space-between;
  gap: 0.25rem 1rem;
  padding: 0.5rem 1.25rem;
}

.masthead h1 { margin: 0; font-size: 1.45rem; white-space: nowrap }

/* The table's edge is in the middle of both canvases, so the stage has to be symmetrical. */
.stage {
  /* In a very short window the page scrolls, and the whole slab has to fit above the controls. */
  --tallest-board: calc(100svh - 7rem);

  /* No row is sized by its words, or the slab would move when they change. Each has room for its
     longest, and in a wider font the words spill toward the slab. */
  --note-height: 4.6rem;
  --card-width: clamp(11.875rem, 22vw, 19.375rem);

  position: relative;
  display: grid;
  grid-template:
    "left story right" var(--note-height)
    "left board right" minmax(0, 1fr)
    / var(--card-width) minmax(0, 900px) var(--card-width);
  justify-content: center;
  gap: 0.3rem 1rem;
  padding: 0.6rem 1.25rem;
}

.stage > * { position: relative }

.stage > .kitchen {
  position: absolute;
  inset: 0;
  width: 100%;
  height: 100%;
  object-fit: cover;
  will-change: transform;
}

.board { grid-area: board; display: grid; place-items: center; container-type: size }

.board canvas {
  width: min(100cqw, min(100cqh, var(--tallest-board)) * 260 / 240);
  aspect-ratio: 260 / 240;
  touch-action: none;
  border-radius: 1rem;
}

.board .turning { cursor: grab }
.board .turning:active { cursor: grabbing }
.board .scratching { cursor: crosshair }
.board .scratching.used-up { cursor: not-allowed }
.board #slab.scratching.moving { cursor: move }
.board #slab.studying { cursor: help }

/* The controls */
.controls {
  position: relative;
  display: flex;
  flex-wrap: wrap;
  align-items: center;
  justify-content: center;
  gap: 0.6rem 2.25rem;
  padding: 0.7rem 1.25rem;
}

.tool { display: flex; align-items: center; gap: 0.5rem }
.gauge { display: grid; gap: 0.15rem; width: 10.5rem; font-size: 0.85rem; font-weight: 400 }
.gauge > span { display: flex; justify-content: space-between }
.gauge b { font-variant-numeric: tabular-nums }

/* If the browser may pan from the slider, a flick of it costs the next tap. */
.gauge input { margin: 0; height: 1.2rem; min-height: 0; touch-action: none }

.meter {
  height: 0.5rem;
  margin-block: 0.35rem;
  border-radius: 1rem;
  background: var(--paper-shade);
}

.meter > div { height: 100%; border-radius: inherit; background: var(--caramel) }
.gauge.used-up b { color: var(--bad) }
.controls button.icon { background: var(--paper-shade) }

.controls button.icon[aria-pressed="true"] {
  background: var(--ink);
  color: var(--paper);
  box-shadow: inset 0 2px 4px #000;
}

.side-button { min-width: 6.2rem; min-height: 2.9rem; background: var(--paper-shade) }
.main-button { min-width: 9.5rem; min-height: 2.9rem; font-size: 1.1rem; font-weight: 700 }
.controls.studying > .tool { visibility: hidden }

.study-bar {
  position: absolute;
  inset: 0;
  display: flex;
  place-content: center;
  align-items: center;
  gap: 0.3rem 0.5rem;
  padding-inline: 0.5rem;
}

.study-bar p { margin: 0 0.5rem; font-size: 0.85rem; line-height: 1.15; text-align: center }

/* The neighbors */
.neighbor {
  align-self: center;
  display: grid;
  gap: 0.7rem;
  padding: 1rem;
  border-radius: 1.1rem;
  background: var(--paper);
  box-shadow: 0 10px 26px #0d050080;
}

.neighbor.on_table { grid-area: left }
.neighbor.overhang { grid-area: right }
.neighbor :is(h2, p, ul) { margin: 0; padding: 0 }
.neighbor header { display: grid; justify-items: center; gap: 0.4rem; text-align: center }
.neighbor h2 { font: 700 1.3rem / 1.15 var(--font-heading) }

.neighbor q {
  min-height: 2.7em;
  font: italic 1.02rem / 1.35 var(--font-heading);
  text-align: center;
  text-wrap: balance;
}

.neighbor ul { display: grid; gap: 0.4rem; list-style: none }

.portrait {
  width: clamp(70px, 45vh - 11.875rem, 170px);
  border-radius: 50%;
  background: #f3cdb4;
  transition: background 0.6s;
}

.overhang .portrait { scale: -1 1 }
.delighted .portrait { background: #cde8b5 }
.mood { color: var(--bad); font-size: 0.85rem; font-weight: 600 }
.delighted .mood { color: var(--good) }
.reading { color: var(--faint-ink); font-size: 0.85rem; text-align: center }

.neighbor li {
  display: grid;
  grid-template-columns: 1.7rem 1fr;
  place-content: center;
  align-items: center;
  gap: 0 0.5rem;
  min-height: 3.2rem;
  margin: 0;
  padding: 0.3rem 0.7rem;
  border-radius: 0.7rem;
  background: var(--paper-shade);
  line-height: 1.25;
}

.neighbor li > :first-child { place-self: center }
.neighbor li:has(small) > :first-child { grid-row: span 2 }
.neighbor li svg { width: 1.4rem; height: 1.4rem }
.neighbor li:has(.met) { background: #dcefc9 }
.neighbor li .met { color: var(--good) }
.neighbor li .missed { color: var(--bad) }

.nut { width: 1.7rem; height: 1.7rem; background: center / contain no-repeat }
.nut.peanut { background-image: url(/peanut.svg) }
.nut.almond { background-image: url(/almond.svg) }
.nut.pistachio { background-image: url(/pistachio.svg) }

/* The houses, and the note over the slab */
.street { display: flex; gap: 0.2rem; min-width: 0 }

.house {
  display: grid;
  justify-items: center;
  gap: 1px;
  width: 2.4rem;
  min-width: 0;
  flex-shrink: 1;
  padding: 0.2rem;
  border-radius: 0.5rem;
}

.house > svg { width: 100%; height: auto }
.house > svg:only-child { align-self: center; width: 1.6rem }
.house .walls { fill: #e2d3b8 }
.house .roof { fill: #9c8a76 }
.house text { fill: var(--ink); font-size: 12px; font-weight: 700; text-anchor: middle }
.house.settled .walls { fill: #ffd36b }
.house.settled .roof { fill: #c2492e }
.house[aria-current="step"] { background: #fff; box-shadow: 0 0 0 2px var(--caramel) }

.stars { display: inline-flex }
.stars svg { width: 1em; height: 1em; fill: #dccbaa; stroke: none }
.stars .earned { fill: #e08a00 }
.house .stars { font-size: 0.6rem }

.note {
  grid-area: story;
  place-self: start center;
  display: grid;
  align-content: center;
  width: min(100%, 46rem);
  min-height: 100%;
  padding: 0.3rem 1rem;
  border-radius: 0.9rem;
  background: var(--paper);
  box-shadow: 0 6px 18px #0d050066;
  text-align: center;
}

.note h2 {
  display: flex;
  align-items: center;
  justify-content: center;
  gap: 0.5rem;
  margin: 0;
  font: 700 1.25rem / 1.25 var(--font-heading);
}

.note p { margin: 0; font-size: 0.92rem; line-height: 1.3; text-wrap: balance }
.note.peace { background: #e6f5d2 }

/* The dialogs and the celebrations */
.game dialog { background: var(--paper); color: var(--ink) }
.game dialog h2 { font-family: var(--font-heading) }
.game dialog footer { display: flex; flex-wrap: wrap; justify-content: center; gap: 0.6rem }
.party { width: min(44rem, 94vw); max-width: none; text-align: center; text-wrap: balance }
.game .party h2 { font-size: 2rem }
.guests { display: flex; flex-wrap: wrap; justify-content: center; gap: 0.4rem; margin-block: 1rem }
.guests .portrait { width: min(5.3rem, 15vw) }
.guests .portrait:nth-child(even) { scale: -1 1; animation-delay: -0.4s }

@media (prefers-reduced-motion: no-preference) {
  .guests .portrait { animation: bob 0.8s ease-in-out infinite }
  .neighbor.delighted .portrait { animation: bob 0.45s ease-in-out 0.5s 3 }
}

.hearts {
  position: absolute;
  inset: 0 0 auto;
  display: flex;
  justify-content: space-evenly;
  pointer-events: none;
}

.hearts svg { width: 2rem; height: 2rem; fill: #f0525e; stroke: #fff6e4; opacity: 0 }

@media (prefers-reduced-motion: no-preference) {
  .hearts svg { animation: rise 2s ease-out 2 }
  .hearts svg:nth-child(2) { animation-delay: 0.7s }
  .hearts svg:nth-child(3) { animation-delay: 0.25s }
  .hearts svg:nth-child(4) { animation-delay: 1s }
}

@keyframes rise {
  from { translate: 0 1.5rem; scale: 0.3 }
  25%, 60% { opacity: 1 }
  to { translate: 0 -5.5rem; scale: 1.2 }
}

@keyframes bob { 50% { translate: 0 -6px } }

.help { width: min(44rem, 94vw); max-width: none }
.help h2 { outline: none }
.game .help :is(h2, h3, p, ol, dl) { margin-block: 0 0.6rem }
.help footer { margin-top: 0.8rem }

/* At full size, the controls need about 64em to stay in one row. They shrink a little before that,
   at 1100 pixels of the usual font, and the note gets room for another line. */
@media (max-width: 68.75em) {
  .controls { column-gap: 0.9rem }
  .side-button { min-width: 5.4rem; padding-inline: 0.4rem }
  .main-button { min-width: 7rem; padding-inline: 0.4rem }
  .gauge { width: 8.6rem }
  .stage { --note-height: 5.8rem }
}

/* ==== Small: the cards go under the slab, and the controls stay in reach ==== */
@media (max-width: 860px), (max-width: 50em), (max-height: 599px) {
  .game { grid-template-rows: auto 1fr auto; height: auto; min-height: 100dvh }
  .masthead { flex-wrap: wrap; gap: 0; padding: 0.15rem 0.5rem 0.3rem }
  .masthead h1 { font-size: 1.2rem }
  .masthead .tool { gap: 0 }
  .street { order: 1; justify-content: center; gap: 0; width: 100% }
  .house { flex: 0 1 2.6rem; min-height: 0; padding: 2px }
  .house .stars { font-size: 0.48rem }
  .house > svg:only-child { width: 80% }

  .stage {
    --note-height: 3.9rem;
    --least-board: min(15rem, var(--tallest-board));
    --face: clamp(2.9rem, 12vw, 5rem);
    --card-height: calc(var(--face) + 10.2rem);

    grid-template:
      "story story" var(--note-height)
      "board board" minmax(var(--least-board), 1fr)
      "left right" calc(var(--card-height) + var(--wrapped-lines, 0rem))
      / minmax(0, 1fr) minmax(0, 1fr);
    gap: 0.2rem 0.4rem;
    padding: 0.4rem;
  }

  .note { padding: 0.2rem 0.6rem }
  .note h2 { font-size: 1.05rem }
  .note p { font-size: 0.8rem; line-height: 1.2 }

  .neighbor {
    align-self: end;
    align-content: start;
    gap: 0.25rem;
    min-height: 100%;
    padding: 0.4rem;
    border-radius: 0.8rem;
  }

  .neighbor header { grid-template-columns: auto 1fr; place-items: center start; text-align: start }
  .neighbor h2 { font-size: 0.92rem }
  .neighbor .portrait { width: var(--face) }
  .neighbor q { min-height: 2.3em; font-size: 0.8rem; line-height: 1.15 }
  .neighbor ul { gap: 0.2rem }

  .neighbor li {
    grid-template-columns: 1.3rem 1fr;
    gap: 0 0.3rem;
    min-height: 2.1rem;
    padding: 0 0.3rem;
    font-size: 0.8rem;
    line-height: 1.15;
  }

  .neighbor li small, .mood, .reading { font-size: 0.72rem; line-height: 1.15 }
  .reading { min-height: 2.3em }
  .neighbor li svg, .nut { width: 1.2rem; height: 1.2rem }

  .controls {
    position: sticky;
    bottom: 0;
    gap: 0.4rem 0.7rem;
    padding: 0.4rem 0.5rem;
    background: var(--paper);
  }

  .controls .tool { flex: 1 1 40%; gap: 0.25rem }
  .controls .scratcher { flex-basis: 47% }
  .controls .tool:last-child { flex-basis: 100% }
  .controls button.icon { width: 2.1rem; min-width: 0; height: 2.3rem; min-height: 0 }
  .gauge { flex: 1; width: 0; font-size: 0.72rem; white-space: nowrap }
  .gauge input { width: 100%; min-width: 0 }
  .main-button { flex: 1 }
  .main-button, .side-button { min-height: 2.6rem }
  .study-bar { flex-wrap: wrap; align-content: space-evenly; column-gap: 0.25rem }
  .study-bar p { flex-basis: 100% }
  .study-bar button { flex: 1 1 auto; min-width: 0; max-width: 9rem; white-space: nowrap }
}

/* At a phone's width, the note needs another line. */
@media (width < 35em) {
  .stage { --note-height: 4.7rem }
}

/* 22.5em is a phone of 360 pixels. On a narrower one, the scratcher needs more of its row. */
@media (width < 22.5em) {
  .controls .tool { flex-basis: 34% }
  .controls .scratcher { flex-basis: 53% }
}

/* A card's words then take two more lines. They do so sooner in large text, beside a scroll bar. */
@media (width < 22.5em), (width < 28em) and (width < calc((1em - 16px) * 10000)) {
  .stage { --wrapped-lines: 1.9rem }
}

/* If it's short too, the quotes go and the rest shrinks, so that the slab and the wishes fit. */
@media (max-width: 860px) and (max-height: 799px), (max-height: 599px) {
  .masthead h1 { font-size: 1.05rem }
  .masthead button.icon { height: 2rem; min-height: 0 }
  .stage { --note-height: 4.3rem; --face: 2.25rem; --card-height: 9rem; padding: 0.3rem }
  .note { padding: 0.1rem 0.4rem }
  .note h2 { font-size: 0.95rem }
  .note p { font-size: 0.75rem }
  .neighbor { gap: 0.2rem; padding: 0.25rem }
  .neighbor h2 { font-size: 0.82rem }
  .neighbor q { display: none }
  .neighbor li { min-height: 1.85rem; padding: 0 0.2rem; column-gap: 0.2rem; font-size: 0.76rem }
  .neighbor li small { font-size: 0.69rem }
  .controls { row-gap: 0.3rem; padding-block: 0.3rem }
  .main-button, .side-button { min-height: 2.4rem }
}

/* ==== Sideways: the cards stand beside the slab, and each bar is one row ====
   35em is just enough for two of the narrowest cards and the smallest slab. */
@media (min-width: 35em) and (max-height: 599px) {
  .masthead { flex-wrap: nowrap; column-gap: 0.5rem; padding-block: 0.15rem }
  .street { order: 0 }
  .house { flex-basis: 1.9rem }

  .stage {
    --note-height: 2.3rem;
    --face: clamp(2.25rem, 7vw, 4.5rem);
    --card-width: clamp(9.8rem, 26vw, 16rem);

    grid-template:
      "story story story" var(--note-height)
      "left board right" minmax(0, 1fr)
      / var(--card-width) minmax(0, 30rem) var(--card-width);

    /* A tall card mustn't stretch the slab's row. */
    contain: size;
    min-height: calc(var(--note-height) + var(--least-board) + 0.8rem);
  }

  .note { display: flex; align-items: center; justify-content: center; gap: 0.8rem }
  .note h2 { white-space: nowrap }
  .neighbor { align-self: center; min-height: 0; padding: 0.35rem }
  .controls, .study-bar { flex-wrap: nowrap }
  .study-bar p { flex-basis: auto }
  .controls .scratcher { flex-basis: 52% }
  .controls .tool:last-child { flex: 0 0 clamp(13rem, 36vw, 20rem) }
  .controls .tool .side-button { min-width: 0; gap: 0.25rem }
  .main-button { min-width: 0; padding-inline: 0; font-size: 1rem; white-space: nowrap }

  /* The row of controls needs about 42em with its icons, and with each gauge on one line. 46.25em
     is a phone of 740 pixels, which has some to spare. */
  @media (width < 46.25em) {
    .side-button svg { display: none }
  }
}

/* ==== The two-line gauge, for Small, Sideways and Column ====
   Where a gauge has no room for its words side by side, they take two lines, in no more height than
   the buttons have. "Scratch left 130 mm" fits beside three buttons from 26.875em, which is 430
   pixels. Large text allows for a scroll bar too, and 46.25em is as in Sideways. */
@media
  (width < 26.875em),
  (width < 28em) and (width < calc((1em - 16px) * 10000)),
  (35em <= width < 46.25em) and (max-height: 599px) {
  .gauge > span { flex-direction: column; line-height: 1 }
  .meter { margin-block: 0 }

  /* The angle is shorter, so it keeps to one line on all but the narrowest phones. */
  @media (width >= 22.5em) {
    .turner .gauge > span { flex-direction: row; line-height: inherit }
  }
}

/* ==== Large text ====
   In each part below, the page's height can follow its words. `overflow-y: scroll` keeps the scroll
   bar there throughout, since one that came or went as they changed would shift the slab. */
@media (width < calc((1em - 16px) * 10000)) {
  /* The browser mustn't scroll the slab away to follow a card whose words have changed. */
  html { overflow-anchor: none }

  /* Wide needs 55em by 40em to show everything. With less, the cards run on below, while the slab
     and the controls stay in view. */
  @media (min-width: 861px) and (width > 50em) and (min-height: 600px) and ((height < 40em) or (width < 55em)) {
    html { overflow-y: scroll }
    .game { grid-template-rows: auto 1fr auto; height: auto; min-height: 100dvh }
    .stage { --tallest-board: max(100svh - var(--note-height) - 9.5rem, 12rem) }
    .board { height: var(--tallest-board) }
    .neighbor { align-self: start }

    .controls {
      position: sticky;
      bottom: 0;
      column-gap: 0.6rem;
      padding-inline: 0.25rem;
      background: var(--paper);
    }

    .controls .tool { gap: 0.3rem }
  }

  /* They do so too in Sideways. */
  @media (min-width: 35em) and (max-height: 599px) {
    html { overflow-y: scroll }
    .stage { contain: none }
    .board { height: max(var(--least-board), 100svh - 8.6rem) }
    .neighbor { align-self: start }
  }

  /* ==== Column: little fits side by side on a phone ====
     The note goes under the slab, so that it and the cards can be as tall as their words. */
  @media (width < 21em) {
    html { overflow-y: scroll }
    .masthead h1 { flex: 1; white-space: normal }
    .street { flex-wrap: wrap }
    .house { flex-basis: 14% }

    .stage {
      --tallest-board: calc(100svh - 8rem);

      grid-template:
        "board" min(88vw, var(--tallest-board))
        "story" minmax(var(--note-height), auto)
        "left" auto
        "right" auto
        / minmax(0, 1fr);
      align-content: start;
    }

    /* Each card still leans toward its own side of the edge. */
    .neighbor.on_table { margin-right: 12% }
    .neighbor.overhang { margin-left: 12% }
    .controls { row-gap: 0.2rem }
    .controls .tool { flex-basis: 100% }
    .controls button.icon { height: 1.9rem }
    .turner .gauge > span { flex-direction: row }
    .gauge input { height: 1rem }

    .controls :is(.side-button, .main-button) {
      flex: 1 1 auto;
      min-width: 0;
      min-height: 2rem;
      font-size: 0.85rem;
      white-space: nowrap;
    }

    .side-button svg { display: none }
    .controls .study-bar button { flex-basis: 40% }
  }
}
