#!/usr/bin/env node
// Each page of the book is printed on one portrait sheet of its own.
import assert from "node:assert/strict";
import { withPage } from "./support/browser.mjs";

const papers = { Letter: [8.5, 11], A4: [8.27, 11.69] };

// Prints as a print dialog that was left on these settings would, and gives each sheet's shape.
async function print(page, [paperWidth, paperHeight], landscape) {
  const options = { paperWidth, paperHeight, landscape, preferCSSPageSize: true };
  const pdf = atob((await page.send("Page.printToPDF", options)).data);
  const boxes = [...pdf.matchAll(/\/MediaBox \[0 0 ([\d.]+) ([\d.]+)\]/g)];
  return boxes.map(([, width, height]) => (+width < +height ? "portrait" : "landscape"));
}

async function checkBook(page, title, saved, pages) {
  await page.open(saved);
  await page.use("To supper!");
  assert.equal(await page.run(() => document.querySelectorAll(".leaf").length), pages);
  for (const [name, paper] of Object.entries(papers)) {
    for (const landscape of [false, true]) {
      const sheets = await print(page, paper, landscape);
      assert.deepEqual(sheets, Array(pages).fill("portrait"), `${title}, on ${name}: ${sheets}`);
    }
  }
}

// There's a page for each length of line, and this family's are as long as its kind of tale has.
// Every helper has two long grudges, the most that anyone is dealt, and they all let go, which
// makes the longest caption. At the `hugged` places of the winning line, one lasts until a hug.
async function longestTale(page, choice, hugged = []) {
  const saved = await page.wonTale(choice, (answer) => {
    const shuffled = [1, 0].flatMap((parity) => answer.filter((_, place) => place % 2 === parity));
    return shuffled.map((_, last) => shuffled.slice(0, last + 1));
  });
  const { family, attempts } = saved.tale;
  const line = family.winning_line.bargains.map((bargain) => bargain.who);
  const hugs = hugged.map((place) => ({ who: line[place], condition: { next_to: "granny" } }));
  family.demands = line.flatMap((who, place) => [
    { who, condition: { next_to: line[place - 1] ?? "child" } },
    hugs.find((hug) => hug.who === who) ?? { who, condition: { wont_be_held_by: "dog" } },
  ]);
  for (const attempt of attempts) {
    attempt.hugs = hugs.filter((hug) => attempt.bargains.some((it) => it.who === hug.who));
  }

  return saved;
}

// This book's first two pulls have pages that are short enough to share a sheet of A4.
async function shortPagedTale(page) {
  const pull = async () => {
    await page.use("Pull!");
    await page.use("Skip");
  };
  const recruit = async (name, favor) => {
    await page.use(`Ask ${name}`);
    await page.use(`Give ${name} ${favor}`);
  };

  await page.open(null);
  await pull();
  await recruit("the donkey", "the honey pot");
  await pull();
  await pull();
  await recruit("Granny Dot", "the sticky bun");
  await recruit("Cousin Fig", "the kite");
  await recruit("the mouse", "the cheese");
  await recruit("Uncle Boris", "the seashell");
  await recruit("Cousin Tilly", "a sorry from Granny Dot");
  await pull();
  return page.saved();
}

await withPage(async (page) => {
  await checkBook(page, "Short pages", await shortPagedTale(page), 5);
  await checkBook(page, "A line of nine", await page.wonTale({ number: 1, size: "Gigantic" }), 4);
  const everyone = { number: 1, size: "Gigantic", everyonePulls: true };
  await checkBook(page, "A line of eleven", await page.wonTale(everyone), 4);

  const longest = await longestTale(page, { number: 1, size: "Gigantic" });
  const fourHugs = [1, 3, 5, 7]; // No child has more.
  const ofAll = await longestTale(page, { ...everyone, number: 2144 }, fourHugs);
  for (const names of [
    { parent: "Great-Grandma Hattie", child: "Maximiliana Wilhelma" },
    { parent: "🐻".repeat(20), child: "W".repeat(20) },
  ]) {
    await checkBook(page, `The longest pages, with ${names.child}`, { ...longest, names }, 11);
    await checkBook(page, `The longest of all, with ${names.child}`, { ...ofAll, names }, 13);
  }
});
