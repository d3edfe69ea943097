#!/usr/bin/env node
// A fingertip that lands just outside a button of the trip presses it, exactly once.
import assert from "node:assert/strict";
import { withChromium } from "./chromium.mjs";

const near = {
  above: (box, gap) => ({ x: box.x, y: box.top - gap }),
  below: (box, gap) => ({ x: box.x, y: box.bottom + gap }),
};

await withChromium([], async open => {
  for (const held of [null, "#sea", "Let out"]) {
    const tab = await open();
    await tab.tap("Push off");
    await tab.waitFor("Pause");

    // Says what the tap left on the page: the sound's button, the pilot's, and any pause.
    const tapNear = async (label, side, gap) => {
      if (held) await tab.touch("Start", { ...(await tab.find(held)), id: 1 });
      await tab.tapAt(near[side](await tab.find(label), gap));
      if (held) await tab.touch("End");
      await tab.settle();
      const shown = [];
      for (const sign of ["Unmute", "Take over", "Keep fishing"]) {
        if (await tab.find(sign)) shown.push(sign);
      }

      return shown.join();
    };

    for (const [side, gap] of [["above", 5], ["below", 2], ["below", 9]]) {
      const where = `${gap} pixels ${side}, with ${held ?? "nothing"} held`;
      assert.equal(await tapNear("Mute", side, gap), "Unmute", `Mute, ${where}`);
      assert.equal(await tapNear("Unmute", side, gap), "", `Unmute, ${where}`);
      assert.equal(await tapNear("Pause", side, gap), "Keep fishing", `Pause, ${where}`);
      await tab.tap("Keep fishing");
      await tab.until("the trip go on", async () => !(await tab.find("Keep fishing")));
    }

    // Any farther off is the water.
    assert.equal(await tapNear("Pause", "below", 16), "");
    if (!held) {
      assert.equal(await tapNear("Show me", "above", 5), "Take over");
      assert.equal(await tapNear("Take over", "above", 5), "");
    }
  }
});
