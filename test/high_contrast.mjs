#!/usr/bin/env node
// With forced colors, light or dark, the page is still legible, and its charts are still charts.
import assert from "node:assert/strict";
import { withBrowser } from "./support/browser.mjs";
import { findHiddenText } from "./support/hidden_text.mjs";

// Runs in the page.
function readChoice() {
  const chosen = document.querySelectorAll(":is(.owners, .salespeople) [aria-pressed=true]");
  const colorOf = (selector, pseudo, property) =>
    [...document.querySelectorAll(selector)].map((element) => getComputedStyle(element, pseudo)[property]);
  return {
    dates: [...document.querySelectorAll(".picker select")].map((list) => list.selectedOptions[0].text),
    chosen: [...chosen].map((button) => button.textContent),
    swatches: colorOf(".legend li:nth-child(-n + 3)", "::before", "backgroundColor"),
    lines: colorOf("polyline", null, "stroke"),
  };
}

async function checkMarcus(openTab, dark) {
  const tab = await openTab({ forced: true, dark });
  await tab.resize(1400);
  await tab.visit("/?owner=marcus");
  const { dates, chosen, swatches, lines } = await tab.run(readChoice);
  assert.deepEqual(dates, ["Oct 30", "Dec 11"]);
  assert.deepEqual(chosen, ["Marcus Bell $2,221k 26", "Marcus Bell −$679,050"]);
  assert.deepEqual(
    { hidden: await tab.run(findHiddenText), swatches, different: new Set(swatches).size },
    { hidden: [], swatches: lines, different: 3 },
  );
}

await withBrowser(async (openTab) => {
  for (const dark of [false, true]) await checkMarcus(openTab, dark);
});
