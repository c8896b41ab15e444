#!/usr/bin/env node
// With forced colors, light or dark, the page is still legible, and its charts are still charts.
import assert from "node:assert/strict";
import { withBrowser } from "./support/browser.mjs";
import { findFaintThings } from "./support/faint_things.mjs";
import { findHiddenText } from "./support/hidden_text.mjs";

// Runs in the page.
function readChoice() {
  const chosen = document.querySelectorAll(":is(.owners, .salespeople) [aria-pressed=true]");
  const colorOf = (selector, pseudo, property) =>
    [...document.querySelectorAll(selector)].map((element) => getComputedStyle(element, pseudo)[property]);
  return {
    dates: [...document.querySelectorAll(".picker select")].map((list) => list.selectedOptions[0].text),
    chosen: [...chosen].map((button) => button.textContent),
    swatches: colorOf(".legend li:nth-child(-n + 3)", "::before", "backgroundColor"),
    lines: colorOf("polyline", null, "stroke"),
  };
}

async function checkMarcus(openTab, dark) {
  const tab = await openTab({ forced: true, dark });
  await tab.resize(1400);
  await tab.visit("/?owner=marcus");
  const { dates, chosen, swatches, lines } = await tab.run(readChoice);
  assert.deepEqual(dates, ["Oct 30", "Dec 11"]);
  assert.deepEqual(chosen, ["Marcus Bell $2,221k 26", "Marcus Bell −$679,050"]);
  assert.deepEqual(
    { hidden: await tab.run(findHiddenText), swatches, different: new Set(swatches).size },
    { hidden: [], swatches: lines, different: 3 },
  );
}

// Runs in the page. Gives the ribbon that a click would hit at each pixel down the chart's middle.
function readTargets() {
  const { left, top, width, height } = document.querySelector(".into-sinks").getBoundingClientRect();
  return Array.from({ length: height }, (_, y) => {
    const target = document.elementFromPoint(left + width / 2, top + y);
    return `${target.getAttribute("class")} ${target.getAttribute("d")}`;
  });
}

async function checkSecondClick(openTab) {
  const tab = await openTab({ forced: true });
  await tab.resize(1400);
  await tab.visit("/");
  const unchosen = await tab.run(readTargets);
  await tab.visit("/?source=new&sink=pushed");
  assert.deepEqual(await tab.run(readTargets), unchosen, "a chosen ribbon's outline takes clicks");
}

// Between them, these choose one of each kind of thing that can be chosen.
const scenes = [
  { address: "/?owner=marcus" },
  { address: "/?sink=lost&stage=contract&explain=history" },
  { address: "/?source=expected&sink=pushed&delays=often", touch: true, width: 390, height: 8000 },
  { address: "/?sink=pushed", clicked: ".row-link", height: 1200 },
];

// Runs in the page. A mark that's turned off is kept as "off", so that it can be turned on again.
function swapMarks(marks) {
  for (const [name, from, to] of marks) {
    for (const element of document.querySelectorAll(`[${name}=${from}]`)) element.setAttribute(name, to);
  }
  document.getAnimations().forEach((animation) => animation.finish());
}

const marks = [["aria-pressed", "true"], ["aria-selected", "true"], ["aria-current", "page"]];

// The window is tall enough for one picture to have everything.
async function checkPixels(openTab, dark, { address, touch, clicked, width = 1400, height = 3300 }) {
  const tab = await openTab({ forced: true, dark, touch });
  await tab.resize(width, height);
  await tab.visit(address);
  if (clicked) {
    await tab.run((selector) => document.querySelector(selector).click(), clicked);
    await tab.waitFor(":modal");
  }
  await tab.run(swapMarks, marks.map(([name, on]) => [name, on, "off"]));
  const unchosen = await tab.screenshot();
  await tab.run(swapMarks, marks.map(([name, on]) => [name, "off", on]));
  for (const fault of await tab.run(findFaintThings, await tab.screenshot(), unchosen)) {
    console.log(`${address} in ${dark ? "dark" : "light"} high contrast: ${fault}`);
    process.exitCode = 1;
  }
}

await withBrowser(async (openTab) => {
  for (const dark of [false, true]) {
    await Promise.all(scenes.map((scene) => checkPixels(openTab, dark, scene)));
  }
  for (const dark of [false, true]) await checkMarcus(openTab, dark);
  await checkSecondClick(openTab);
});
