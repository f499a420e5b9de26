#!/usr/bin/env node
// Lays the built page out in windows from 320 by 280 up, with the browser's font up to 24 pixels.
import { readFileSync } from "node:fs";
import { withTab } from "./support/browser.mjs";

const faultFinder = readFileSync(new URL("support/faults.js", import.meta.url), "utf8");

// Phones and common windows, and as many others as are asked for, of which a third are narrow.
const windows = [
  [320, 280], [640, 280], [568, 320], [667, 331], [683, 330], [844, 390], [320, 460], [320, 640],
  [390, 800], [768, 1024], [1280, 280], [1280, 800], [2560, 1440],
  ...Array.from({ length: Number(process.argv[2] ?? 0) }, (_, k) => [
    320 + ((k * 389) % (k % 3 === 0 ? 300 : 1400)),
    280 + ((k * 131) % 600),
  ]),
];

// The smallest window of each of style.css's layouts.
function tightest(font) {
  const roomy = [[20, 25.5], [23, 20.5], [24, 20.5], [44.1, 17.5], [52, 17.5], [62.1, 13.25], [68, 13.25]];
  return [
    [14 * font + 280, 280],
    ...roomy.map(([across, down]) => [Math.ceil(across * font), Math.ceil(down * font) + 200]),
  ];
}

for (const font of [16, 20, 24]) {
  for (const touch of [true, false]) {
    await withTab({ font, touch }, async (tab) => {
      await tab.evaluate(faultFinder);
      if ((await tab.evaluate("getComputedStyle(document.documentElement).fontSize")) !== `${font}px`) {
        throw new Error("the browser's font wasn't set");
      }

      async function check(call) {
        for (const [width, height] of [...windows, ...tightest(font)]) {
          await tab.resize(width, height);
          for (const fault of new Set(await tab.evaluate(call))) {
            console.log(`${width} by ${height}, font ${font}, ${touch ? "touch" : "mouse"}: ${fault}`);
            process.exitCode = 1;
          }
        }
      }

      await check("townFaults()");
      await tab.evaluate("press('Face the blizzard')");
      await check("townFaults()");

      // First there's one message, and then as many as there can be, with the longest last.
      await tab.evaluate("stopLongTimers(), press('Give up')");
      await check("messageFaults()");
      for (let asks = 0; asks < 7; asks++) await tab.evaluate("press('Ask the keeper')");
      await tab.evaluate("refuseStorage(), press('Undo')");
      await check("messageFaults()");
      await check("menuFaults()");
      for (const [open, close] of [["How it works", "Back to town"], ["Next town", "Cancel"]]) {
        await tab.evaluate(`press("${open}")`);
        await check("messageFaults()");
        await tab.evaluate(`press("${close}")`);
      }
    });
  }
}
