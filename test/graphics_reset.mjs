#!/usr/bin/env node
// The picture comes back by itself after the browser's graphics process has restarted.
import assert from "node:assert/strict";
import { withChromium } from "./chromium.mjs";

// A canvas is lost only if the GPU draws it, so these make a GPU in software.
const gpu = [
  "--use-gl=angle", "--use-angle=swiftshader", "--enable-unsafe-swiftshader", "--ignore-gpu-blocklist",
  "--enable-gpu-rasterization", "--enable-accelerated-2d-canvas",
];
const screen = { width: 640, height: 480, touch: false };

// The sea's red, green and blue, at half its size.
function picture(tab) {
  return tab.run(() => {
    const pen = new OffscreenCanvas(320, 240).getContext("2d", { willReadFrequently: true });
    pen.drawImage(document.querySelector("#sea"), 0, 0, 320, 240);
    return [...pen.getImageData(0, 0, 320, 240).data].filter((_, i) => i % 4 < 3);
  });
}

const isSame = (one, other) => one.every((value, i) => Math.abs(value - other[i]) <= 2);

async function click(tab, label) {
  await tab.waitFor(label);
  const { x, y } = await tab.find(label);
  for (const type of ["mousePressed", "mouseReleased"]) {
    await tab.send("Input.dispatchMouseEvent", { type, x, y, button: "left", clickCount: 1 });
  }

  await tab.settle();
}

// Returns once the browser can draw again, and the page has had a few frames.
async function resetGraphics(tab) {
  await tab.run(() => {
    window.isRestored = false;
    document.querySelector("#sea").addEventListener("contextrestored", () => (window.isRestored = true));
  });
  await tab.sendToBrowser("Browser.crashGpuProcess");
  await tab.until("the canvas restored", () => tab.run(() => window.isRestored));
  await tab.settle();
}

await withChromium(gpu, async open => {
  const tab = await open(screen);
  await click(tab, "Push off");
  await click(tab, "Pause");
  const [before, clock] = [await picture(tab), (await tab.find("#daylight")).text];
  await resetGraphics(tab);
  assert.ok(isSame(await picture(tab), before), "the paused picture is back");
  assert.equal((await tab.find("#daylight")).text, clock);

  await click(tab, "Keep fishing");
  await tab.until("the picture move on", async () => !isSame(await picture(tab), before));
});
