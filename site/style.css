/* The page has a masthead, a stage for the town, and a toolbar. Just one of five layouts places
   them, by the window's size in rems, so that larger text counts as a smaller window.

   Three are roomy, with the masthead above the town and the toolbar below. Each allows a height
   for those two bars together, which is greater where they wrap more, and needs 200px besides for
   the town.

     Layout   Width            Masthead   Both bars
     wide     over 62rem       3.75rem    13.25rem
     medium   44rem to 62rem   5.25rem    17.5rem
     narrow   23rem to 44rem   7.75rem    20.5rem
              20rem to 23rem   7.75rem    25.5rem

   In any other window, the town stays put and the bars make one panel that scrolls.

     beside   On its side, with 14rem across for the panel and 280px for the town
     below    All the rest

   A query can't use a variable, so the queries spell these numbers out. test/windows.mjs checks
   that each layout begins just there.

   The names come first, then what every layout shares, and the layouts last. */
@import "stet/look";
@palette { color: #f0a23c; gray: cool }

:root {
  --font-heading: "Iowan Old Style", Palatino, Georgia, serif;

  --night-sky: #0e1426;
  --title-text: #ffe2b0;
  --bright-text: #e4e9f7;
  --dim-text: #a9b6d6;
  --faint-text: #7886ab;
  --warm-gold: #ffc46b;
  --frost-blue: #8ecbff;
  --unused-violet: #c9a2ff;
  --laurel-green: #8fe08a;
  --sign-text: #c5d4f5;
  --sign-board: #111a33;

  /* These two are from the top of this file. */
  --least-town: 200px;
  --tallest-bars: 25.5rem;

  --scoreboard-height: 2.1rem;

  /* This much is kept clear around the messages, and around a dialog that makes way for them. */
  --clearance: 8px;

  /* A zoom button's width, and the space on each side of it. */
  --zoom-buttons-room: calc(2rem + 28px);
}

/* The frame */

html, body { height: 100%; overflow: hidden; }
body { container-type: size; }
main { height: 100dvh; background: var(--night-sky); }

/* The masthead */

.masthead { flex: none; white-space: nowrap; }
.masthead h1 { margin: 0; overflow: hidden; text-overflow: ellipsis; line-height: 1.3; color: var(--title-text); }
.masthead p { margin: 0; line-height: 1.3; color: var(--dim-text); }
.masthead strong { color: var(--warm-gold); }
.masthead .advice { overflow: hidden; white-space: normal; text-align: center; color: var(--bright-text); }
.heading { align-items: center; column-gap: 0.5rem; }

.weather-picker { position: relative; justify-self: start; gap: 0.25rem; min-height: 0; height: 1.75rem; padding: 0 0.4rem; font-size: 0.75rem; }
.weather-picker small { font-size: inherit; color: var(--dim-text); }
.weather-picker span { min-width: 5.4em; text-align: left; }

/* This makes it tall enough for a finger. */
.weather-picker::before { content: ""; position: absolute; inset: -0.5rem 0; }

.books { margin: 0; font-variant-numeric: tabular-nums; }
.books div { position: relative; text-align: center; }
.books dt { font-size: 0.7rem; color: var(--dim-text); }
.books dd { margin: 0; font-weight: 600; }
.books div::before { position: absolute; bottom: 0; color: var(--faint-text); }
.books .held::before { content: "="; }
.books .delivered::before, .books .lost::before { content: "+"; }
.books .delivered dd { color: var(--warm-gold); }
.books .lost dd { color: var(--frost-blue); }
.books .unused dd { color: var(--unused-violet); }

/* The stage and its signs */

.stage { min-height: var(--least-town); overflow: hidden; }
.stage canvas { position: absolute; width: 100%; height: 100%; touch-action: none; cursor: crosshair; }
.stage canvas:focus-visible { outline-offset: -3px; }
.stage .missing { position: absolute; inset: 40% 2.75rem auto; text-align: center; }

.signs { margin: 0; padding: 0; list-style: none; pointer-events: none; user-select: none; }

.signs li {
  position: absolute;
  display: flex;
  align-items: center;
  gap: 0.25em;
  margin: 0;
  padding: 0 0.5em 0 0.4em;
  border-radius: 1em;
  font-variant-numeric: tabular-nums;
  line-height: 1.5;
  white-space: nowrap;
  translate: -0.4em -75%;
  color: var(--sign-text);
  background: #111a33e0; /* It's --sign-board, with a little of the town showing through. */
  transition: background-color 1s, color 1s;
}

.signs small { font-size: 1em; color: inherit; opacity: 0.8; }
.signs li:has(.name) { z-index: 1; box-shadow: inset 0 0 0 1px var(--sign-text); }
.signs li[data-placed="true"] { z-index: 2; translate: none; }
.signs li:has(.name):not(.warm) { background-image: linear-gradient(var(--sign-board), var(--sign-board)); }
.signs .cold { color: #ffd08a; }
.signs .warm { color: #3a1c00; background: var(--warm-gold); }
.signs li.failed, .signs li.failed:has(.name):not(.warm) { color: #fff; background: #b3202e; }

/* The toolbar, whose first row is the scoreboard */

.toolbar { flex: none; display: flex; flex-wrap: wrap; align-items: center; justify-content: center; row-gap: 0.4rem; padding-block: 0.5rem; }
.toolbar .group { display: flex; align-items: center; }

.fire { display: flex; align-items: center; gap: 0.5rem; margin: 0; }
.fire span { min-width: 4.2rem; font-variant-numeric: tabular-nums; }

.scoreboard { display: flex; align-items: center; width: 100%; font-variant-numeric: tabular-nums; line-height: 1.3; white-space: nowrap; }
.scoreboard p { display: flex; gap: 0 1.25rem; margin: 0; color: var(--dim-text); }
.scoreboard button { flex: none; min-height: 2rem; height: var(--scoreboard-height); padding-block: 0; }
.scoreboard .standing { overflow: hidden; }
.scoreboard b { color: var(--bright-text); }
.scoreboard .progress, .scoreboard .progress b { color: var(--frost-blue); }

.laurel { font-weight: 600; white-space: nowrap; color: var(--laurel-green); }
.laurel svg { display: inline; margin-right: 0.2em; vertical-align: -0.15em; }

/* With little room across, in a panel too, the leaf alone stands for a laurel. */
@container (width <= 44rem) {
  .scoreboard .laurel span { font-size: 0; }
}

/* The dialogs */

.records h2, .verdict h2, .help h2 { outline: none; }
.verdict p, .help p { color: inherit; }

.records { width: 42rem; }
.records .row-link { text-decoration: underline; color: var(--warm-gold); }
.records > div { max-height: 55dvh; }

.verdict { width: 26rem; }
.verdict .best { font-weight: 600; color: var(--warm-gold); }
.verdict .failures { margin: 0; padding: 0; list-style: none; font-variant-numeric: tabular-nums; }
.verdict .failures li { display: flex; justify-content: space-between; gap: 1rem; margin: 0; }

.help { width: 36rem; }
.help .unused { color: var(--unused-violet); }
.needs { display: flex; flex-wrap: wrap; gap: 0.25rem 1.25rem; padding: 0; list-style: none; font-weight: 600; }
.needs li { display: flex; align-items: center; gap: 0.35rem; margin: 0; }
.needs .steam_room { color: #ff8a6b; }
.needs .warm_pool { color: #ffd45e; }
.needs .greenhouse { color: #6fe0a8; }

/* The messages. Each layout gives them --town-top, --town-width and --message-height. */

/* They lie over the top of the town, and stop short of its zoom buttons and of its foot. If they
   don't all fit, the older ones scroll. The widget sets a height of its own, on the element. */
.toasts {
  --toasts-inset: var(--town-top) calc(100vw - var(--town-width) + var(--zoom-buttons-room)) auto var(--clearance);
  box-sizing: border-box;
  width: auto;
  max-width: 21rem;
  max-height: var(--message-height) !important;
  margin-inline: auto;
  overflow-y: auto;
  overflow-anchor: none;
}

.toast { width: auto; }

/* They're drawn over a dialog too, so they then take less room, and it moves down if it has to. */
main:has(dialog) { --message-height: min(6.75rem, 40dvh); }
main:has(.toast) dialog {
  --clear-from: calc(var(--town-top) + var(--message-height) + var(--clearance));
  max-height: calc(100dvh - var(--clear-from) - var(--clearance));
  translate: 0 max(0px, var(--clear-from) - 50dvh + 50%);
}

/* The roomy layouts. Their query is the opposite of the panel's, below. */

@container not ((width < 20rem)
  or ((width < 23rem) and (height < calc(25.5rem + 200px)))
  or ((width <= 44rem) and (height < calc(20.5rem + 200px)))
  or ((width <= 62rem) and (height < calc(17.5rem + 200px)))
  or (height < calc(13.25rem + 200px))) {
  main {
    --town-top: var(--masthead-height);
    --town-width: 100vw;

    /* It fits in the least height that any of the three leaves the town. */
    --message-height: calc(max(var(--least-town), 100dvh - var(--tallest-bars)) - var(--clearance));
    display: flex;
    flex-direction: column;
    overflow-y: auto;
  }

  .stage { position: relative; flex: 1; }
  .signs li { font-size: clamp(0.6rem, 1.5vmin, 0.85rem); }

  /* The masthead and the scoreboard have fixed heights, so the town doesn't move when their words
     change. */
  .masthead { display: flex; align-items: center; column-gap: 1.5rem; height: var(--masthead-height); }
  .scoreboard { height: var(--scoreboard-height); }

  .heading { flex: none; display: grid; grid-template-columns: auto auto; }
  .heading p { grid-column: span 2; font-size: 0.85rem; }
  .masthead .advice { max-height: 3.9em; }
  .books { display: flex; }
  .fire input { width: 8rem; }

  /* Wide and medium have the figures beside the heading. */
  @container (width > 44rem) {
    .masthead { justify-content: space-between; padding: 0 1rem; }
    .heading { justify-content: start; }
    .masthead .advice { font-size: 0.85rem; }
    .toolbar { column-gap: 1.25rem; padding-inline: 0.75rem; }
    .scoreboard { justify-content: center; gap: 1.25rem; font-size: 0.85rem; }
  }

  /* Medium and narrow give the advice a line of its own. Each figure is as wide as its words, and
     they share what room is left. */
  @container (width <= 62rem) {
    .masthead { flex-wrap: wrap; align-content: center; }
    .masthead .advice { order: 1; width: 100%; margin-top: 0.25rem; }
    .books { flex: 1 1 0; max-width: 23rem; }
    .books div { flex: 1 0 auto; min-width: 0; }
    .books div + div { margin-left: 0.8em; }
    .books div::before { left: -0.7em; }
    .scoreboard p { flex-direction: column; }
  }

  @container (width > 62rem) {
    main { --roomy-layout: wide; --masthead-height: 3.75rem; }
    .books { flex: none; }
    .books div { min-width: 3.2rem; }
    .books div + div { margin-left: 1.5rem; }
    .books div::before { left: -1.05rem; }
  }

  @container (44rem < width <= 62rem) {
    main { --roomy-layout: medium; --masthead-height: 5.25rem; }
  }

  @container (width <= 44rem) {
    main { --roomy-layout: narrow; --masthead-height: 7.75rem; }
    .masthead { justify-content: center; padding: 0 0.5rem; }
    .masthead h1 { font-size: 1rem; }
    .heading { justify-content: center; width: 100%; text-align: center; }
    .masthead .advice { height: 2.6em; font-size: 0.78rem; }
    .books { font-size: min(0.8rem, 3.6vw); }
    .stage > div { flex-direction: column; right: 0.15rem; }
    .toolbar { column-gap: 0.4rem; padding-inline: 0.25rem; }
    .scoreboard { justify-content: space-between; gap: 0.5rem; padding-inline: 0.25rem; font-size: min(0.75rem, 3.2vw); }
  }

  /* Each is crowded at its narrow end: narrow under 24rem, medium under 52rem and wide under 68rem.
     There the title and the weather's control have to leave more room for their neighbors. */
  @container (width < 24rem) {
    .weather-picker small { display: none; }
  }

  @container (44rem < width < 52rem) or (62rem < width < 68rem) {
    .masthead h1 { font-size: 1rem; }
    .weather-picker small { display: none; }
    .books { font-size: 0.8rem; }
  }

  @container (52rem <= width <= 62rem) or (width >= 68rem) {
    .masthead h1 { font-size: 1.2rem; }
  }
}

/* The layouts with a panel, for where the bars wouldn't fit across, or wouldn't leave the town its
   200px. */

@container (width < 20rem)
  or ((width < 23rem) and (height < calc(25.5rem + 200px)))
  or ((width <= 44rem) and (height < calc(20.5rem + 200px)))
  or ((width <= 62rem) and (height < calc(17.5rem + 200px)))
  or (height < calc(13.25rem + 200px)) {
  main {
    --town-top: 0px;
    --message-height: calc(var(--town-height) - var(--clearance));
    overflow-y: scroll;
    scrollbar-width: thin;
  }

  .stage { position: sticky; top: 0; z-index: 1; order: -1; flex: none; height: var(--town-height); background: inherit; }
  .stage > div { flex-direction: column; right: 12px; }
  .signs li { font-size: clamp(9.6px, 3vmin, 0.6rem); }
  .toast { font-size: 0.8rem; }
  dialog { max-width: calc(100vw - 2 * var(--clearance)); padding: 0.75rem; }

  /* The words keep the room that they may need, so that the controls don't move under a finger. */
  .masthead { padding: 0.4rem 0.4rem 0; }
  .masthead h1 { font-size: 1rem; }
  .heading { display: flex; flex-wrap: wrap; justify-content: center; width: 100%; text-align: center; }
  .heading p { width: 100%; font-size: min(0.85rem, var(--panel-width) / 21); }
  .weather-picker small { display: none; }
  .masthead .advice { min-height: 3.9em; margin-top: 0.25rem; font-size: 0.78rem; }
  .books { display: grid; grid-template-columns: repeat(auto-fit, minmax(3.7rem, 1fr)); font-size: 0.75rem; line-height: 1.3; }
  .books div { min-width: 0; }
  .books div::before { left: -0.25em; }

  .toolbar { column-gap: 0.4rem; padding-inline: 0.25rem; font-size: 0.85rem; }
  .toolbar button:not(.icon) { padding-inline: 0.6rem; font-size: inherit; }
  .scoreboard { flex-wrap: wrap; justify-content: end; gap: 0.25rem 0.5rem; padding-inline: 0.25rem; font-size: 0.75rem; }
  .scoreboard p { flex-direction: column; margin-right: auto; }
  .scoreboard .standing { width: 100%; white-space: normal; }
  .scoreboard .wide-only { display: none; }
  .fire input { width: 7.5rem; }

  @container (orientation: landscape) and (width >= calc(14rem + 280px)) {
    main {
      --panel-layout: beside;
      --panel-width: clamp(14rem, 40vw, 24rem);
      --town-width: calc(100vw - var(--panel-width));
      --town-height: 100dvh;
      display: grid;
      grid-template: auto 1fr / var(--town-width) minmax(0, 1fr);
      scroll-padding-top: 0;
    }

    /* The margin keeps it still when the panel's last fraction of a pixel is scrolled. */
    .stage { grid-row: span 2; margin-bottom: -1px; }
    .toolbar { align-self: start; }
  }

  @container (orientation: portrait) or (width < calc(14rem + 280px)) {
    main {
      --panel-layout: below;
      --panel-width: 100vw;
      --town-width: 100vw;
      --town-height: max(var(--least-town), 55dvh);
      display: flex;
      flex-direction: column;
      scroll-padding-top: var(--town-height);
    }
  }
}
