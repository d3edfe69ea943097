#!/usr/bin/env node
// Only a mouse's left button works the reel.
import assert from "node:assert/strict";
import { withChromium } from "./chromium.mjs";

await withChromium([], async open => {
  const tab = await open({ touch: false });
  const textOf = async target => (await tab.find(target)).text;
  await tab.click("Push off");

  // Holds a button on Let out for a second or more of the game's clock, and says how much line is out.
  const lineAfter = async button => {
    await tab.mouse("Pressed", "Let out", button);
    for (let second = 0; second < 2; second++) {
      const clock = await textOf("#daylight");
      await tab.until("the clock move on", async () => (await textOf("#daylight")) !== clock);
    }

    await tab.mouse("Released", "Let out", button);
    return textOf("#line-out");
  };

  assert.equal(await lineAfter("right"), "28 m of line");
  assert.equal(await lineAfter("middle"), "28 m of line");
  assert.ok(parseInt(await lineAfter("left")) > 28, "the left button lets line out");
});
