#!/usr/bin/env node
// The screens around a trip can be zoomed, and the trip can still be played.
import assert from "node:assert/strict";
import { withChromium } from "./chromium.mjs";

const [width, height] = [390, 700];

// For each screen: the buttons that lead to it, some words to pinch, and the way on to the water.
const screens = [
  [["Push off", "Pause", "Head home"], "#misses", "Fish again"],
  [[], ".instructions", "Push off"],
  [["Push off", "Pause"], ".field-guide", "Keep fishing"],
];

async function tapEach(tab, labels) {
  for (const label of labels) {
    await tab.waitFor(label);
    await tab.tap(label);
  }
}

// Scrolls to a button that the zoom may have put out of sight, as a player would, and taps it.
async function reachFor(tab, label) {
  await tab.run(label => {
    const button = [...document.querySelectorAll("button")].find(it => it.textContent === label);
    button.scrollIntoView({ block: "center", inline: "center" });
  }, label);
  await tab.settle();
  await tab.tap(label);
}

async function outOfSight(tab) {
  const missing = [];
  for (const label of ["Haul in", "Let out", "Pause", "Mute"]) {
    const box = await tab.find(label);
    if (box.left < 0 || box.top < 0 || box.right > width || box.bottom > height) missing.push(label);
  }

  return missing;
}

await withChromium([], async open => {
  for (const [way, words, onward] of screens) {
    const tab = await open({ width, height });
    await tapEach(tab, way);
    await tab.pinch(await tab.find(words), 100, 240);
    assert.ok((await tab.zoom()) >= 1.4, `${words} can be zoomed`);
    await reachFor(tab, onward);
    await tab.pinch({ x: width / 2, y: height / 2 }, 340, 40);
    assert.deepEqual(await outOfSight(tab), [], `out of sight after ${onward}`);
  }
});
