#!/usr/bin/env node
// From 320 px up, by touch or with a mouse, no text is cut off or covered, and nothing has to be
// scrolled sideways.
import { withBrowser } from "./support/browser.mjs";
import { findHiddenText } from "./support/hidden_text.mjs";

// The layout changes at whole numbers of rems, and is tightest just after it does.
const widths = [320, ...Array.from({ length: 72 }, (_, i) => 16 * (20 + i) + 1), 1920];

const wordiest = "source=new&detail=late&owner=tom&stage=discovery&delays=often";
const mouse = { name: "a mouse" };
const touch = { name: "touch", touch: true };
const contrast = { name: "touch in high contrast", touch: true, forced: true };

const scenes = [
  [mouse, "/"],
  [mouse, "/?quarter=q2&source=expected&sink=open&delays=often"],
  [touch, "/", showMostRows],
  [mouse, `/?quarter=q1&from=0&explain=history&${wordiest}`],
  [touch, `/?quarter=q3&from=0&explain=history&${wordiest}`],
  [contrast, "/?sink=lost&owner=marcus&stage=contract&delays=often"],
  [touch, "/?from=5&to=5&source=expected&sink=open", pointAtRibbon],
  [touch, "/?quarter=q1&from=1&to=2&delays=often", openHistory],
];

async function showMostRows(tab) {
  await tab.run(() => {
    const sizes = document.querySelector(".paging select");
    sizes.value = "100";
    sizes.dispatchEvent(new Event("change", { bubbles: true }));
  });
  await tab.waitFor("#deals tbody tr:nth-child(100)");
}

async function pointAtRibbon(tab) {
  await tab.run(() => document.querySelector(".ribbon").focus());
  await tab.waitFor(".caption");
}

async function openHistory(tab) {
  await tab.run(() => document.querySelector(".row-link").click());
  await tab.waitFor(":modal");
  await tab.run(() => document.getAnimations().forEach((animation) => animation.finish()));
}

async function check(openTab, [device, address, prepare]) {
  const tab = await openTab(device);
  await tab.visit(address);
  await prepare?.(tab);
  const faults = new Map();
  for (const width of widths) {
    await tab.resize(width);
    // Lower down, the dates' bar lies over whatever has been scrolled under it.
    await tab.run(() => scrollTo(0, 0));
    for (const fault of await tab.run(findHiddenText)) {
      faults.set(fault, [...(faults.get(fault) ?? []), width]);
    }
  }
  for (const [fault, found] of faults) {
    console.log(`${address} with ${device.name}: ${fault}, at ${found.join(", ")} px`);
    process.exitCode = 1;
  }
}

await withBrowser((openTab) => Promise.all(scenes.map((scene) => check(openTab, scene))));
