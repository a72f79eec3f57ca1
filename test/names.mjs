#!/usr/bin/env node
// Every name in every picture can be read, for any length of line, in windows from 360 pixels up.
import assert from "node:assert/strict";
import { withPage } from "./support/browser.mjs";

const widths = [360, 390, 480, 560, 640, 680, 740, 780, 901, 1280, 1920];
const heights = [360, 600, 740, 1080];
const readers = [
  { parent: "Great-Grandma Hattie", child: "Maximiliana Wilhelma" },
  { parent: "W".repeat(20), child: "🐻".repeat(20) },
  { parent: "Mama", child: "Pip" },
];

// Runs in the page. It finds the names by their text, so it doesn't matter how they're drawn.
function faults(mayBeCut) {
  const found = [];
  for (const picture of document.querySelectorAll(".scene, .feast")) {
    const frame = picture.getBoundingClientRect();
    const names = [...picture.querySelectorAll("*")].filter(
      (it) =>
        [...it.childNodes].some((node) => node.nodeType === Node.TEXT_NODE && node.data.trim()) &&
        !it.closest(".noise, [aria-live], [hidden], .sr-only") &&
        it.checkVisibility(),
    );
    if (names.length !== picture.querySelectorAll(".figure").length) found.push("a name is missing");

    for (const [i, name] of names.entries()) {
      const fault = (what) => found.push(`"${name.textContent}" ${what}`);
      const box = name.getBoundingClientRect();
      const size = parseFloat(getComputedStyle(name).fontSize) * (name.getScreenCTM?.().a ?? 1);
      if (size < 10) fault(`is in type of ${size.toFixed(1)} pixels`);
      if (box.left < frame.left || box.right > frame.right) fault("leaves the picture's side");
      if (box.top < frame.top || box.bottom > frame.bottom) fault("leaves the picture's foot");
      const isCut =
        name.scrollWidth > name.clientWidth + 1 || name.scrollHeight > name.clientHeight + size / 2;
      if (isCut && !mayBeCut.includes(name.textContent)) fault("is cut short");
      for (const other of names.slice(0, i)) {
        const its = other.getBoundingClientRect();
        const across = Math.max(its.left - box.right, box.left - its.right);
        const down = Math.max(its.top - box.bottom, box.top - its.bottom);
        if (Math.max(across, down) < 1) fault(`touches "${other.textContent}"`);
      }
    }
  }

  const { scrollWidth, clientWidth } = document.documentElement;
  return scrollWidth > clientWidth ? [...found, "the page scrolls sideways"] : found;
}

async function checkEveryWindow(page, { names }) {
  const longNames = Object.values(names).filter((name) => name.length > 8);
  for (const width of widths) {
    for (const height of heights) {
      const window = { width, height, deviceScaleFactor: 1, mobile: false };
      await page.send("Emulation.setDeviceMetricsOverride", window);
      const found = await page.run(faults, longNames);
      assert.equal(found.length, 0, `At ${width} by ${height}, ${found[0]}.`);
    }
  }
}

await withPage(async (page) => {
  // There's a supper of each size. Families 11 and 2144 have Grandpa, whose name has the widest word.
  const families = [
    { number: 1, size: "Gigantic" },
    { number: 529, size: "Enormous" },
    { number: 11, size: "Big" },
    { number: 2144, size: "Gigantic", everyonePulls: true },
    { number: 1, size: "Gigantic", everyonePulls: true },
    { number: 529, size: "Enormous", atHome: "donkey" },
    { number: 11, size: "Big", atHome: "mouse" },
    { number: 2144, size: "Gigantic", atHome: "mouse" },
  ];
  for (const [i, family] of families.entries()) {
    const everyLength = (answer) => answer.map((_, length) => answer.slice(0, length));
    const won = { ...(await page.wonTale(family, everyLength)), names: readers[i % 3] };

    // Before it's won, the helpers in the garden are in a list that can be dragged.
    const unwon = { ...won, tale: { ...won.tale, attempts: won.tale.attempts.slice(0, -1) } };
    await page.open(unwon);
    await page.use("Hint");
    await checkEveryWindow(page, unwon);

    await page.open(won);
    await page.use("To supper!");
    await page.run(() => {
      for (const leaf of document.querySelectorAll(".leaf")) {
        leaf.style.cssText = "display: block; animation: none";
      }
    });
    await checkEveryWindow(page, won);
  }
});
