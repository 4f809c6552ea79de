#!/usr/bin/env node
// Draws the SVG file in Chromium, and measures its words and the page's.
import assert from "node:assert/strict";
import { test } from "node:test";
import { with_tab } from "./support/chromium.mjs";

// Each text in the picture that's showing, and whether it's inside its state's box.
const measure = (tab) => tab.run(() => {
  const picture = document.getElementById("chart") ?? document.documentElement, found = [];
  let box;
  for (const part of picture.querySelectorAll("rect[rx='8'], text")) {
    const { left, right, top, bottom } = part.getBoundingClientRect();
    if (part.tagName === "rect") {
      box = { left, right, top, bottom };
    } else {
      const fits = box.left <= left && right <= box.right && box.top <= top && bottom <= box.bottom;
      found.push({ words: part.textContent, fits });
    }
  }

  return found;
});

async function draw(tab, chart) {
  await tab.paste_chart(chart);
  await tab.until(() => !!document.querySelector(".canvas:not([inert]) .chart"));
  const page = await measure(tab);
  await tab.click("Download");
  await tab.click("Chart, as SVG");
  await tab.open_picture("call-states.svg");
  return { page, file: await measure(tab) };
}

const fitting = (texts) => texts.map((words) => ({ words, fits: true }));

test("the page has the names whole, and the file has the rows too", () => with_tab(async (tab) => {
  const [user, network] = ["user", "network"].map((side) => `Awaiting Release Complete (${side})`);
  const { page, file } = await draw(tab, `state ${user}
  entry stop T308; send RELEASE COMPLETE; free channel
  on RELEASE COMPLETE with cause 102 -> ${network}
state ${network}
  after 4s T308 -> ${user} / report timer expiry to maintenance`);
  assert.deepEqual(file, fitting([
    user,
    "entry / stop T308; send RELEASE COMPLETE; free channel",
    "RELEASE COMPLETE with cause 102",
    network,
    "after 4s T308 / report timer expiry to maintenance",
  ]));
  assert.deepEqual(page, fitting([
    user,
    "entry / stop T308; send RELEASE C…",
    "RELEASE COMPLETE with cau…",
    network,
    "after 4s T308 / report timer expiry to ma…",
  ]));
}));

const range = (first, last) =>
  Array.from({ length: last - first + 1 }, (_, at) => String.fromCodePoint(first + at));

// ASCII, the rest of Latin-1, Greek and Cyrillic, and the widest of some other kinds.
const letters = [
  ...range(0x21, 0x7e).filter((letter) => letter !== "/"),
  ...range(0xa1, 0xff),
  ...range(0x391, 0x3a1),
  ...range(0x400, 0x45f),
  ..."ŒœǄѼשشლ—…‱№☎呼ｗ📞𝕸",
];

// A box is as wide as its widest text, so each text is alone in one.
test("200 of any letter are whole, and inside their box", () => with_tab(async (tab) => {
  const lines = [], names = [], texts = [];
  for (const [number, letter] of letters.entries()) {
    const long = `${number}`.padStart(3, "0") + letter.repeat(197), short = `S${number}`;
    lines.push(`state ${long}`);
    names.push(long);
    texts.push(long);
    if (",;".includes(letter)) continue;
    const [line, row] = [
      [`exit ${long}`, `exit / ${long}`],
      [`on ${long} / ${long}`, `${long} / ${long}`],
      [`after 1h 2min ${long} / ${long}`, `after 1h 2min ${long} / ${long}`],
    ][number % 3];
    lines.push(`state ${short}`, `  ${line}`);
    names.push(short);
    texts.push(short, row);
  }

  const { page, file } = await draw(tab, lines.join("\n"));
  const missing = (drawn, wanted) => wanted.filter((it) => !drawn.some(({ words }) => words === it));
  const summary = (found) => found.map((words) => words.slice(0, 20)).join(", ");
  assert.equal(summary(missing(page, names)), "", "these names are cut on the page");
  assert.equal(summary(missing(file, texts)), "", "these are cut in the file");
  for (const drawn of [page, file]) {
    assert.equal(summary(drawn.filter((it) => !it.fits).map((it) => it.words)), "");
  }
}));
