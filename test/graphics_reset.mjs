#!/usr/bin/env node
// The picture comes back by itself after the browser's graphics process has restarted.
import assert from "node:assert/strict";
import { sleep, withChromium } from "./chromium.mjs";

// A canvas is lost only if the GPU draws it, so these make a GPU in software.
const gpu = [
  "--use-gl=angle", "--use-angle=swiftshader", "--enable-unsafe-swiftshader", "--ignore-gpu-blocklist",
  "--enable-gpu-rasterization", "--enable-accelerated-2d-canvas",
];
const screen = { width: 640, height: 480, touch: false };

// The sea's red, green and blue, at half its size.
function picture(tab) {
  return tab.run(() => {
    const pen = new OffscreenCanvas(320, 240).getContext("2d", { willReadFrequently: true });
    pen.drawImage(document.querySelector("#sea"), 0, 0, 320, 240);
    return [...pen.getImageData(0, 0, 320, 240).data].filter((_, i) => i % 4 < 3);
  });
}

const isSame = (one, other) => one.every((value, i) => Math.abs(value - other[i]) <= 2);

// Returns once the browser can draw again, which a canvas of the test's own tells.
async function resetGraphics(tab, meanwhile = async () => {}) {
  await tab.run(() => {
    const canvas = Object.assign(document.createElement("canvas"), { width: 600, height: 600 });
    canvas.style = "position: fixed; width: 1px; height: 1px";
    canvas.getContext("2d").fillRect(0, 0, 9, 9);
    window.isRestored = false;
    canvas.addEventListener("contextrestored", () => (window.isRestored = true));
    document.body.append(canvas);
  });
  await tab.settle();
  await tab.sendToBrowser("Browser.crashGpuProcess");
  await meanwhile();
  await tab.until("a canvas restored", () => tab.run(() => window.isRestored));

  // The picture takes under a second on an idle machine, and the rest is for a busy one. Painting
  // the reef again on this GPU would take half a minute.
  const start = Date.now();
  await sleep(1000);
  await tab.settle();
  await picture(tab);
  assert.ok(Date.now() - start < 12_000, "the page is soon drawing again");
}

// The reef's shallows are much greener than the open sea, and only the kite and the marks are yellow.
async function assertPainted(tab, where) {
  const colors = await picture(tab);
  let shallow = 0, yellow = 0;
  for (let i = 0; i < colors.length; i += 3) {
    const [red, green, blue] = colors.slice(i, i + 3);
    if (green > 140 && red < green) shallow += 1;
    if (red > 200 && blue < 100) yellow += 1;
  }

  assert.ok(shallow > (320 * 240) / 4, `the reef is painted ${where}`);
  assert.ok(yellow > 5, `the kite is painted ${where}`);
}

async function inPause(tab) {
  await tab.click("Push off");
  await tab.click("Pause");
  const [before, clock] = [await picture(tab), (await tab.find("#daylight")).text];
  for (const time of ["once", "twice"]) {
    await resetGraphics(tab);
    assert.ok(isSame(await picture(tab), before), `the paused picture is back, ${time}`);
    assert.equal((await tab.find("#daylight")).text, clock);
  }

  await tab.click("Keep fishing");
  await tab.until("the picture move on", async () => !isSame(await picture(tab), before));
  await assertPainted(tab, "after the pause");
}

// Where the small map has the canoe, in meters to the south, as the clock next moves on a second.
async function canoeAtNextSecond(tab) {
  return tab.run(async () => {
    const clock = () => document.querySelector("#daylight").textContent;
    for (const was = clock(); clock() === was; ) await new Promise(requestAnimationFrame);
    return document.querySelector("#you").cy.baseVal.value;
  });
}

async function southwardSpeed(tab) {
  const before = await canoeAtNextSecond(tab);
  return (await canoeAtNextSecond(tab)) - before;
}

async function inTrip(tab) {
  await tab.click("Push off");
  const start = await canoeAtNextSecond(tab);
  await tab.touch("Start", { x: 200, y: 150 });
  await resetGraphics(tab);
  await assertPainted(tab, "in a trip");

  // Only a finger that's still paddling can turn the canoe round. It goes well up the channel first,
  // so that it's the lifting that stops it, and not the bank, which is 13 m south of the start.
  await tab.until("the canoe go north", async () => (await canoeAtNextSecond(tab)) < start - 15);
  await tab.touch("Move", { x: 200, y: 380 });
  await tab.until("the finger still paddle", async () => (await southwardSpeed(tab)) > 2);
  await tab.touch("End");
  await tab.until("the finger let go", async () => (await southwardSpeed(tab)) < 1);
  assert.ok((await canoeAtNextSecond(tab)) < start + 10, "the canoe stopped in open water");
}

// In a narrower window, the view leaves the kite off the top to make room for the card.
async function ashore(tab) {
  await tab.send("Emulation.setDeviceMetricsOverride", { width: 900, height: 600, deviceScaleFactor: 1, mobile: false });
  await tab.settle();
  await assertPainted(tab, "before any reset");
  await resetGraphics(tab);
  await assertPainted(tab, "behind the first screen");
  await resetGraphics(tab, () => tab.click("The Braids"));
  await assertPainted(tab, "on a reef that was chosen meanwhile");
}

// Chromium takes a canvas off the GPU once it has been read a few times, so then only the page's
// spare canvases are lost.
async function offTheGpu(tab) {
  await tab.click("Push off");
  for (let i = 0; i < 5; i++) {
    await tab.run(() => void document.querySelector("#sea").getContext("2d").getImageData(0, 0, 1, 1));
    await tab.settle();
  }

  await resetGraphics(tab);
  await assertPainted(tab, "when the sea's own canvas wasn't lost");
}

// Each has a browser of its own, since Chromium gives up on a GPU that has crashed three times.
for (const check of [inPause, inTrip, ashore, offTheGpu]) {
  await withChromium(gpu, async open => check(await open(screen)));
}
