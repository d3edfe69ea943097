#!/usr/bin/env node
// The screens around a trip can be zoomed, and the trip can still be played.
import assert from "node:assert/strict";
import { withChromium } from "./chromium.mjs";

const [width, height] = [390, 700];

// For each screen: the buttons that lead to it, some words to pinch, and the way on to the water.
const screens = [
  [["Push off", "Pause", "Head home"], "#misses", "Fish again"],
  [[], ".instructions", "Push off"],
  [["Push off", "Pause"], ".field-guide", "Keep fishing"],
];

async function tapEach(tab, labels) {
  for (const label of labels) {
    await tab.waitFor(label);
    await tab.tap(label);
  }
}

// Now and then the view glides on after a pinch, and a tap in that time presses nothing.
async function waitForRest(tab) {
  await tab.until("the view come to rest", () => tab.run(async () => {
    let hasMoved = false;
    visualViewport.addEventListener("scroll", () => (hasMoved = true), { once: true });
    for (let i = 0; i < 10; i++) await new Promise(requestAnimationFrame);
    return !hasMoved;
  }));
}

// Scrolls to a button that the zoom may have put out of sight, as a player would, and taps it.
async function reachFor(tab, label) {
  await waitForRest(tab);
  await tab.run(label => {
    const button = [...document.querySelectorAll("button")].find(it => it.textContent === label);
    button.scrollIntoView({ block: "center", inline: "center" });
  }, label);
  await tab.settle();
  await tab.tap(label);
}

async function outOfSight(tab) {
  const missing = [];
  for (const label of ["Haul in", "Let out", "Pause", "Mute"]) {
    const box = await tab.find(label);
    if (box.left < 0 || box.top < 0 || box.right > width || box.bottom > height) missing.push(label);
  }

  return missing;
}

const middle = { x: width / 2, y: height / 2 };

async function zoomedTrip(open, mobile, [way, words, onward], pinches) {
  const tab = await open({ width, height, mobile });
  await tapEach(tab, way);
  await tab.waitFor(words);
  await tab.pinch(await tab.find(words), 100, 240);
  assert.ok((await tab.zoom()) >= 1.4, `${words} can be zoomed`);
  for (let i = 1; i < pinches; i++) await tab.pinch(middle, 100, 340);
  await reachFor(tab, onward);
  await tab.waitFor("Pause");
  return tab;
}

// Whether two fingers zoom, anywhere on the screen, and whether they still steer.
async function checkUnzoomed(tab) {
  assert.deepEqual(await outOfSight(tab), []);
  for (const target of ["#sea", ".dial", ".advice", ".tally", ".minimap", "Haul in", "Mute", "Show me"]) {
    const { x, y } = await tab.find(target);
    const far = { x: width - x, y: y < height / 2 ? y + 250 : y - 250 };
    await tab.slide([{ x: x - 8, y }, { x: x - 8, y: y + 60 }], [{ x: x + 8, y }, far]);
    assert.equal(await tab.zoom(), 1, `a pinch on ${target} doesn't zoom`);
  }

  const canoeY = () => tab.run(() => document.querySelector("#you").cy.baseVal.value);
  const start = await canoeY();
  await tab.touch("Start", { x: 100, y: 300, id: 0 }, { x: 140, y: 300, id: 1 });
  await tab.touch("Move", { x: 20, y: 150, id: 0 }, { x: 220, y: 150, id: 1 });
  await tab.until("the canoe go north", async () => (await canoeY()) < start - 8);
  await tab.touch("End");
}

await withChromium([], async open => {
  // A phone lets the page undo its zoom, however deep.
  for (const screen of screens) {
    const tab = await zoomedTrip(open, true, screen, 3);
    assert.deepEqual(await outOfSight(tab), [], `out of sight after ${screen[2]}`);
  }

  // A laptop's touch screen doesn't, so it takes a pinch.
  for (const screen of screens) {
    const tab = await zoomedTrip(open, false, screen, 1);
    assert.notDeepEqual(await outOfSight(tab), []);
    await tab.pinch(middle, 340, 40);
    assert.deepEqual(await outOfSight(tab), [], `out of sight after ${screen[2]} and a pinch`);
  }

  // That works on whatever fills the screen, and even if one finger sets off before the other lands.
  for (const target of ["#sea", ".dial", "Let out", "Mute"]) {
    const tab = await zoomedTrip(open, false, screens[1], 1);
    await tab.run(selector => {
      const found = document.querySelector(`[aria-label="${selector}"]`) ?? document.querySelector(selector);
      found.scrollIntoView({ block: "center", inline: "center" });
    }, target);
    await tab.settle();
    const { x, y } = await tab.find(target);
    const toward = Math.sign(middle.y - y) || 1, first = { x, y: y + 40 * toward };
    await tab.touch("Start", { x, y });
    await tab.touch("Move", first);
    await tab.slide([first, first], [{ x, y: y + 340 * toward }, { x, y: y + 80 * toward }]);
    assert.equal(await tab.zoom(), 1, `a pinch that begins on ${target} undoes the zoom`);
    if (target === "#sea") await checkUnzoomed(tab);
  }

  // The chart has a zoom of its own.
  const tab = await open({ width, height });
  await tapEach(tab, screens[0][0]);
  await tab.waitFor("#paths");
  const before = await tab.find("figure svg");
  await tab.pinch(before, 100, 240);
  const after = await tab.find("figure svg");
  assert.ok(after.right - after.left > 1.4 * (before.right - before.left), "the chart can be zoomed");
});
