#!/usr/bin/env node
// Prints the budget of a city of 240 lines to PDF, and a scenario that changes them all, and reads
// the sheets back. The page tests check what the screen says, and this checks that all of it reaches
// the paper.
import assert from "node:assert/strict";
import { withTab } from "./support/chromium.mjs";
import { readPages } from "./support/pdf.mjs";

const papers = { Letter: [8.5, 11], A4: [8.27, 11.69] };

const services = Array.from({ length: 40 }, (_, number) => ({
  route: { name: `R${number}`, from: `Hub ${number % 5}`, to: `Colonia ${number}`, distance: 20 },
  timetable: {
    lines: ["weekday", "saturday", "sunday"].flatMap((day) => [
      { period: { day, start: 60, end: 300 }, round_trip: 45 + number, gap: 10 },
      { period: { day, start: 300, end: 1100 }, round_trip: 40 + number, gap: 20 },
    ]),
  },
}));

// Every line goes, and each route's three midday lines come back in two pieces.
const changes = [{ action: { traffic: 10 } }, { hours: { start: 480, end: 600 }, action: "stop" }];
const scenarios = [{ name: "Tráfico y siesta", changes }];
const plan = JSON.stringify({ title: "Presupuesto de León", assumptions: {}, services, scenarios });

// A PDF has no spaces between cells or lines, and may join "fl" into one letter.
const squeeze = (text) => text.normalize("NFKC").replace(/\s/g, "");

await withTab(process.env.SITE, async ({ send, run, waitFor, open }) => {
  // Waits for the elements to be drawn.
  async function texts(selector) {
    await waitFor(`document.querySelector("${selector}")`);
    const found = await run(`[...document.querySelectorAll("${selector}")].map(it => it.innerText)`);
    return found.map(squeeze);
  }

  // The screen is dark, since its pale text would be lost on white paper.
  await send("Emulation.setEmulatedMedia", {
    features: [{ name: "prefers-color-scheme", value: "dark" }],
  });
  await open(plan);

  // `table` picks the tables of lines, and `rest` all else that's on the sheet.
  async function print(screen, table, lineCount, rest) {
    const tab = (await texts("[role=tab]")).indexOf(screen);
    await run(`document.querySelectorAll("[role=tab]")[${tab}].click()`);

    const lines = await texts(`${table} tbody tr`);
    const [heading] = await texts(`${table} thead`);
    const blocks = await texts(`.sheet :is(${rest})`);
    assert.equal(lines.length, lineCount);

    await run(`window.prints = 0; window.print = () => window.prints++`);
    await run(`document.querySelector(".sheet header button:last-child").click()`);
    assert.equal(await run("window.prints"), 1, "Print asks the browser to print");

    for (const [paper, [paperWidth, paperHeight]] of Object.entries(papers)) {
      // Without backgrounds Chromium darkens pale text by itself, which would hide a fault.
      const settings = { paperWidth, paperHeight, printBackground: true };
      const { data } = await send("Page.printToPDF", settings);
      const pages = readPages(Buffer.from(data, "base64"));
      checkPages(`${screen} on ${paper}`, pages, blocks, heading, lines);
    }
  }

  await print("Budget", ".ledger", 240, "hgroup, .costs table, .stats, .basis");
  const chart = ".profiles header, figcaption, .plot";
  await print("Scenarios", ".line-rows", 600, `hgroup, .summed table, .stats, .basis, ${chart}`);
});

function checkPages(paper, pages, blocks, heading, lines) {
  // The paper has each block once, and nothing else. A page's table is drawn after its other
  // text, so the lines only join up once the rest has been taken out.
  let left = squeeze(pages.map((page) => page.text).join("")).replaceAll(heading, "");
  for (const block of [...blocks, lines.join("")]) {
    assert(left.includes(block), `${paper} lacks some of "${block.slice(0, 40)}…"`);
    left = left.replace(block, "");
  }
  assert.equal(left, "");

  let wholeLines = 0;
  for (const [index, { text, inks }] of pages.entries()) {
    const place = `${paper}, page ${index + 1}`;
    const count = lines.filter((line) => squeeze(text).includes(line)).length;
    assert(text !== "", `${place} is blank`);
    assert(count === 0 || squeeze(text).includes(heading), `${place} has no column headings`);
    assert(inks.every(([r, g, b]) => r + g + b < 1.5), `${place} has pale text`);
    wholeLines += count;
  }
  assert.equal(wholeLines, lines.length, `${paper} has a line that's split between two pages`);
  console.log(`${paper}: ${pages.length} pages`);
}
