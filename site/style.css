@import "stet/look";
@palette { color: #f0a23c; gray: cool }

:root { --font-heading: "Iowan Old Style", Palatino, Georgia, serif; }
html, body { height: 100%; overflow: hidden; }

/* The layouts below go by its size in rems, so that larger text counts as a smaller window. */
body { container-type: size; }

main {
  --town-top: 3.75rem;
  --town-width: 100vw;
  --message-height: calc(max(200px, 100dvh - 25.5rem) - 8px);
  display: flex;
  flex-direction: column;
  height: 100dvh;
  overflow-y: auto;
  background: #0e1426;
}

.masthead, .toolbar { flex: none; }
.stage { position: relative; flex: 1; min-height: 200px; overflow: hidden; }
.stage canvas { position: absolute; width: 100%; height: 100%; touch-action: none; cursor: crosshair; }
.stage canvas:focus-visible { outline-offset: -3px; }
.stage .missing { position: absolute; inset: 40% 2.75rem auto; text-align: center; }

.toolbar {
  display: flex;
  flex-wrap: wrap;
  align-items: center;
  justify-content: center;
  gap: 0.4rem 1.25rem;
  padding: 0.5rem 0.75rem;
}

.toolbar .group { display: flex; align-items: center; }

/* Messages lie over the top of the town, and stop short of its zoom buttons and of its foot. If they
   don't all fit, the older ones scroll. The widget sets a height of its own, on the element. */
.toasts {
  --toasts-inset: var(--town-top) calc(100vw - var(--town-width) + 2rem + 28px) auto 8px;
  box-sizing: border-box;
  width: auto;
  max-width: 21rem;
  max-height: var(--message-height) !important;
  margin-inline: auto;
  overflow-y: auto;
  overflow-anchor: none;
}

.toast { width: auto; }

/* They're drawn over a dialog too, so they then take less room, and it moves down if it has to. */
main:has(dialog) { --message-height: min(6.75rem, 40dvh); }
main:has(.toast) dialog {
  --clear-from: calc(var(--town-top) + var(--message-height) + 8px);
  max-height: calc(100dvh - var(--clear-from) - 8px);
  translate: 0 max(0px, var(--clear-from) - 50dvh + 50%);
}

.fire { display: flex; align-items: center; gap: 0.5rem; margin: 0; }
.fire input { width: 8rem; }
.fire span { min-width: 4.2rem; font-variant-numeric: tabular-nums; }

/* Its height is fixed, so that the town doesn't move when the words change. */
.masthead {
  display: flex;
  align-items: center;
  justify-content: space-between;
  gap: 0 1.5rem;
  height: var(--town-top);
  padding: 0 1rem;
  white-space: nowrap;
}

.heading, .books { flex: none; }
.heading { display: grid; grid-template-columns: auto auto; align-items: center; justify-content: start; column-gap: 0.5rem; }
.heading h1 { overflow: hidden; text-overflow: ellipsis; }
.heading p { grid-column: span 2; }
.masthead h1 { margin: 0; font-size: 1.2rem; line-height: 1.3; color: #ffe2b0; }
.masthead p { margin: 0; font-size: 0.85rem; line-height: 1.3; color: #a9b6d6; }
.masthead strong { color: #ffc46b; }
.masthead .advice { max-height: 3.9em; overflow: hidden; white-space: normal; text-align: center; color: #e4e9f7; }

/* It's in the masthead, where it takes no room from the town at any width. */
.weather-picker { position: relative; justify-self: start; gap: 0.25rem; min-height: 0; height: 1.75rem; padding: 0 0.4rem; font-size: 0.75rem; }
.weather-picker small { font-size: inherit; color: #a9b6d6; }
.weather-picker span { min-width: 5.4em; text-align: left; }

/* This makes it tall enough for a finger. */
.weather-picker::before { content: ""; position: absolute; inset: -0.5rem 0; }

.books { display: flex; margin: 0; font-variant-numeric: tabular-nums; }
.books div { position: relative; min-width: 3.2rem; margin-left: 1.5rem; text-align: center; }
.books dt { font-size: 0.7rem; color: #a9b6d6; }
.books dd { margin: 0; font-weight: 600; }
.books div::before { position: absolute; bottom: 0; left: -1.05rem; color: #7886ab; }
.books .held::before { content: "="; }
.books .delivered::before, .books .lost::before { content: "+"; }
.books .added { margin-left: 0; }
.books .delivered dd { color: #ffc46b; }
.books .lost dd { color: #8ecbff; }
.books .unused dd { color: #c9a2ff; }

.signs { margin: 0; padding: 0; list-style: none; pointer-events: none; user-select: none; }

.signs li {
  position: absolute;
  display: flex;
  align-items: center;
  gap: 0.25em;
  margin: 0;
  padding: 0 0.5em 0 0.4em;
  border-radius: 1em;
  font-size: clamp(0.6rem, 1.5vmin, 0.85rem);
  font-variant-numeric: tabular-nums;
  line-height: 1.5;
  white-space: nowrap;
  translate: -0.4em -75%;
  color: #c5d4f5;
  background: #111a33e0;
  transition: background-color 1s, color 1s;
}

.signs small { font-size: 1em; color: inherit; opacity: 0.8; }
.signs li:has(.name) { z-index: 1; box-shadow: inset 0 0 0 1px #c5d4f5; }
.signs li[data-placed="true"] { z-index: 2; translate: none; }
.signs li:has(.name):not(.warm) { background-image: linear-gradient(#111a33, #111a33); }
.signs .cold { color: #ffd08a; }
.signs .warm { color: #3a1c00; background: #ffc46b; }
.signs li.failed, .signs li.failed:has(.name):not(.warm) { color: #fff; background: #b3202e; }

/* Its size is fixed too. */
.scoreboard {
  display: flex;
  align-items: center;
  justify-content: center;
  gap: 1.25rem;
  width: 100%;
  height: 2.1rem;
  font-size: 0.85rem;
  font-variant-numeric: tabular-nums;
  line-height: 1.3;
  white-space: nowrap;
}

.scoreboard p { display: flex; gap: 0 1.25rem; margin: 0; color: #a9b6d6; }
.scoreboard button { flex: none; min-height: 2rem; height: 100%; padding-block: 0; }
.scoreboard .standing { overflow: hidden; }
.scoreboard b { color: #e4e9f7; }
.scoreboard .progress, .scoreboard .progress b { color: #8ecbff; }

.laurel { font-weight: 600; white-space: nowrap; color: #8fe08a; }
.laurel svg { display: inline; margin-right: 0.2em; vertical-align: -0.15em; }

.records { width: 42rem; }
.records .row-link { text-decoration: underline; color: #ffc46b; }
.records > div { max-height: 55dvh; }

.verdict { width: 26rem; }
.verdict h2, .records h2 { outline: none; }
.verdict p { color: inherit; }
.verdict .best { font-weight: 600; color: #ffc46b; }
.verdict .failures { margin: 0; padding: 0; list-style: none; font-variant-numeric: tabular-nums; }
.verdict .failures li { display: flex; justify-content: space-between; gap: 1rem; margin: 0; }

@container (max-width: 62rem) {
  main { --town-top: 5.25rem; }
  .masthead { flex-wrap: wrap; align-content: center; }
  .masthead .advice { order: 1; width: 100%; margin-top: 0.25rem; }
  .scoreboard p { flex-direction: column; }

  /* Each figure is as wide as its words, and they share what room is left. */
  .books { flex: 1 1 0; max-width: 23rem; }
  .books div { flex: 1 0 auto; min-width: 0; margin-left: 0.8em; }
  .books div::before { left: -0.7em; }
}

/* At these widths, the title and the weather's control leave too little for their neighbors. */
@container (width < 24rem) or (44rem < width < 52rem) or (62rem < width < 68rem) {
  .masthead h1 { font-size: 1rem; }
  .weather-picker small { display: none; }
  .books { font-size: 0.8rem; }
}

@container (max-width: 44rem) {
  main { --town-top: 7.75rem; }
  .masthead { padding: 0 0.5rem; justify-content: center; }
  .heading { justify-content: center; width: 100%; text-align: center; }
  .masthead h1 { font-size: 1rem; }
  .masthead .advice { height: 2.6em; font-size: 0.78rem; }
  .stage > div { flex-direction: column; right: 0.15rem; }
  .books { font-size: min(0.8rem, 3.6vw); }
  .scoreboard { justify-content: space-between; gap: 0.5rem; padding-inline: 0.25rem; font-size: min(0.75rem, 3.2vw); }
  .scoreboard .laurel span { font-size: 0; }
  .toolbar { column-gap: 0.4rem; padding-inline: 0.25rem; }
}

/* Here the masthead and the controls wouldn't fit across, or wouldn't leave the town 200 pixels. So
   the town stays put, and they make a panel that scrolls under it. */
@container (width < 20rem)
  or ((width < 23rem) and (height < calc(25.5rem + 200px)))
  or ((width <= 44rem) and (height < calc(20.5rem + 200px)))
  or ((width <= 62rem) and (height < calc(17.5rem + 200px)))
  or (height < calc(13.25rem + 200px)) {
  main {
    --town-top: 0px;
    --town-height: max(200px, 55dvh);
    --message-height: calc(var(--town-height) - 8px);
    --panel-width: 100vw;
    overflow-y: scroll;
    scrollbar-width: thin;
    scroll-padding-top: var(--town-height);
  }

  .stage { position: sticky; top: 0; z-index: 1; order: -1; flex: none; height: var(--town-height); background: inherit; }
  .stage > div { flex-direction: column; right: 12px; }
  .toast { font-size: 0.8rem; }
  dialog { max-width: calc(100vw - 16px); padding: 0.75rem; }
  .signs li { font-size: clamp(9.6px, 3vmin, 0.6rem); }

  /* The words keep the room that they may need, so that the controls don't move under a finger. */
  .masthead { display: block; height: auto; padding: 0.4rem 0.4rem 0; }
  .masthead h1 { font-size: 1rem; }
  .heading { display: flex; flex-wrap: wrap; justify-content: center; width: 100%; text-align: center; }
  .heading p { width: 100%; font-size: min(0.85rem, var(--panel-width) / 21); }
  .weather-picker small { display: none; }
  .masthead .advice { height: auto; min-height: 3.9em; max-height: none; margin-top: 0.25rem; font-size: 0.78rem; }
  .books { display: grid; grid-template-columns: repeat(auto-fit, minmax(3.7rem, 1fr)); max-width: none; font-size: 0.75rem; line-height: 1.3; }
  .books div { min-width: 0; margin-left: 0; }
  .books div::before { left: -0.25em; }

  .toolbar { gap: 0.4rem; padding-inline: 0.25rem; font-size: 0.85rem; }
  .toolbar button:not(.icon) { padding-inline: 0.6rem; font-size: inherit; }
  .scoreboard { flex-wrap: wrap; justify-content: end; gap: 0.25rem 0.5rem; height: auto; padding-inline: 0.25rem; font-size: 0.75rem; }
  .scoreboard p { flex-direction: column; margin-right: auto; }
  .scoreboard .standing { width: 100%; white-space: normal; }
  .scoreboard .wide-only { display: none; }
  .scoreboard button { height: 2.1rem; }
  .fire input { width: 7.5rem; }

  /* If there's room for it, as on a phone that's on its side, the panel is beside the town. */
  @container (orientation: landscape) and (width >= calc(14rem + 280px)) {
    main {
      --town-height: 100dvh;
      --panel-width: clamp(14rem, 40vw, 24rem);
      --town-width: calc(100vw - var(--panel-width));
      display: grid;
      grid-template: auto 1fr / var(--town-width) minmax(0, 1fr);
      scroll-padding-top: 0;
    }

    /* The margin keeps it still when the panel's last fraction of a pixel is scrolled. */
    .stage { grid-row: span 2; margin-bottom: -1px; }
    .toolbar { align-self: start; }
  }
}

.help { width: 36rem; }
.help p { color: inherit; }
.help h2 { outline: none; }
.help .unused { color: #c9a2ff; }
.needs { display: flex; flex-wrap: wrap; gap: 0.25rem 1.25rem; padding: 0; list-style: none; font-weight: 600; }
.needs li { display: flex; align-items: center; gap: 0.35rem; margin: 0; }
.needs .steam_room { color: #ff8a6b; }
.needs .warm_pool { color: #ffd45e; }
.needs .greenhouse { color: #6fe0a8; }
