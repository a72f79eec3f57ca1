#!/usr/bin/env node
// Each page of the book is printed on one portrait sheet of its own.
import assert from "node:assert/strict";
import { withPage } from "./support/browser.mjs";

const papers = { Letter: [8.5, 11], A4: [8.27, 11.69] };

// Prints as a print dialog that was left on landscape would, and gives each sheet's shape.
async function print(page, [paperWidth, paperHeight]) {
  const options = { paperWidth, paperHeight, landscape: true, preferCSSPageSize: true };
  const pdf = atob((await page.send("Page.printToPDF", options)).data);
  const boxes = [...pdf.matchAll(/\/MediaBox \[0 0 ([\d.]+) ([\d.]+)\]/g)];
  return boxes.map(([, width, height]) => (+width < +height ? "portrait" : "landscape"));
}

async function checkBook(page, title, saved, pages) {
  await page.open(saved);
  await page.use("To supper!");
  assert.equal(await page.run(() => document.querySelectorAll(".leaf").length), pages);
  for (const [name, paper] of Object.entries(papers)) {
    assert.deepEqual(await print(page, paper), Array(pages).fill("portrait"), `${title}, on ${name}`);
  }
}

await withPage(async (page) => {
  await checkBook(page, "A line of nine", await page.wonTale(1, "Gigantic"), 4);
});
