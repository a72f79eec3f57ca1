#!/usr/bin/env node
// The line goes on heaving through the refrain. A page test can't see an animation move.
import assert from "node:assert/strict";
import { withPage } from "./support/browser.mjs";

await withPage(async (page) => {
  await page.open(null);
  await page.use("Pull!");
  const moving = await page.run(async () => {
    while (!document.querySelector(".teller").textContent.startsWith("holding on to Mama")) {
      await new Promise(requestAnimationFrame);
    }

    return document.getAnimations().map((animation) => animation.animationName);
  });
  assert.ok(moving.includes("heave") && moving.includes("budge"), `Still moving: ${moving}`);
});
