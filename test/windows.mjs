#!/usr/bin/env node
// Lays the built page out in windows from 320 by 280 up, with the browser's font up to 24 pixels.
import { readFileSync } from "node:fs";
import { withTab } from "./support/browser.mjs";

const faultFinder = readFileSync(new URL("support/faults.js", import.meta.url), "utf8");

// Phones and common windows, and as many others as are asked for, of which a third are narrow.
const windows = [
  [320, 280], [640, 280], [568, 320], [667, 331], [683, 330], [844, 390], [320, 460], [320, 640],
  [390, 800], [768, 1024], [1280, 280], [1280, 800], [2560, 1440],
  ...Array.from({ length: Number(process.argv[2] ?? 0) }, (_, k) => [
    320 + ((k * 389) % (k % 3 === 0 ? 300 : 1400)),
    280 + ((k * 131) % 600),
  ]),
];

// These are from the top of style.css. The town's are in pixels, and the rest in rems.
const leastTown = 200;
const beside = { panelWidth: 14, townWidth: 280 };

// The least width of each roomy layout, and where it stops being crowded or its bars get shorter.
// `bars` is the height that it allows for the masthead and the toolbar together.
const roomy = [
  { layout: "narrow", width: 20, bars: 25.5 },
  { layout: "narrow", width: 23, bars: 20.5 },
  { layout: "narrow", width: 24, bars: 20.5 },
  { layout: "medium", width: 44.1, bars: 17.5 },
  { layout: "medium", width: 52, bars: 17.5 },
  { layout: "wide", width: 62.1, bars: 13.25 },
  { layout: "wide", width: 68, bars: 13.25 },
];

// The smallest windows of each layout, as [width, height, layout].
function tightest(font) {
  const pixels = (rems) => Math.ceil(rems * font);
  return [
    [pixels(beside.panelWidth) + beside.townWidth, 280, "beside"],
    ...roomy.map(({ layout, width, bars }) => [pixels(width), pixels(bars) + leastTown, layout]),
  ];
}

// Each of those has just its own layout, and one that's a pixel smaller has just a panel.
async function checkLayouts(tab, font) {
  async function expect(width, height, layouts) {
    await tab.resize(width, height);
    const found = await tab.evaluate("layoutsInUse()");
    if (!layouts.includes(found)) throw new Error(`${width} by ${height}, font ${font}: the layout is "${found}"`);
  }

  for (const [width, height, layout] of tightest(font)) {
    await expect(width, height, [layout]);
    if (layout === "beside") await expect(width - 1, height, ["below"]);
    else await expect(width, height - 1, ["beside", "below"]);
  }
}

for (const font of [16, 20, 24]) {
  for (const touch of [true, false]) {
    await withTab({ font, touch }, async (tab) => {
      await tab.evaluate(faultFinder);
      if ((await tab.evaluate("getComputedStyle(document.documentElement).fontSize")) !== `${font}px`) {
        throw new Error("the browser's font wasn't set");
      }

      async function check(call) {
        for (const [width, height] of [...windows, ...tightest(font)]) {
          await tab.resize(width, height);
          for (const fault of new Set(await tab.evaluate(call))) {
            console.log(`${width} by ${height}, font ${font}, ${touch ? "touch" : "mouse"}: ${fault}`);
            process.exitCode = 1;
          }
        }
      }

      await checkLayouts(tab, font);
      await check("townFaults()");
      await tab.evaluate("press('Face the blizzard')");
      await check("townFaults()");

      // First there's one message, and then as many as there can be, with the longest last.
      await tab.evaluate("stopLongTimers(), press('Give up')");
      await check("messageFaults()");
      for (let asks = 0; asks < 7; asks++) await tab.evaluate("press('Ask the keeper')");
      await tab.evaluate("refuseStorage(), press('Undo')");
      await check("messageFaults()");
      await check("menuFaults()");
      for (const [open, close] of [["How it works", "Back to town"], ["Next town", "Cancel"]]) {
        await tab.evaluate(`press("${open}")`);
        await check("messageFaults()");
        await tab.evaluate(`press("${close}")`);
      }
    });
  }
}
