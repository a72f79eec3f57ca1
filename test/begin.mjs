#!/usr/bin/env node
// A tale in which everyone pulls begins within a second. These families take the longest search.
import assert from "node:assert/strict";
import { withPage } from "./support/browser.mjs";

const families = [
  ...[9526, 9690, 7154, 4070, 537, 2144].map((number) => [number]),
  [630, "cow"],
  [9526, "goose"],
  [5013, "goose"],
  [9396, "fig"],
];

// This is the page's own time on the processor, which other scripts running beside it don't add to.
async function secondsBusy(page) {
  const { metrics } = await page.send("Performance.getMetrics");
  return metrics.find((it) => it.name === "TaskDuration").value;
}

await withPage(async (page) => {
  await page.send("Performance.enable", { timeDomain: "threadTicks" });
  for (const [number, atHome] of families) {
    await page.chooseFamily({ number, size: "Gigantic", everyonePulls: true, atHome });
    const before = await secondsBusy(page);
    await page.use("Begin");
    const seconds = (await secondsBusy(page)) - before;
    assert.ok(await page.run(() => document.querySelector(".hugs-left") !== null));
    assert.equal((await page.saved()).tale.family.at_home, atHome);
    assert.ok(seconds < 1, `Family ${number} took ${seconds} s to begin.`);
  }
});
