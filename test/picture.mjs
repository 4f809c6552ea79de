#!/usr/bin/env node
// Draws the SVG file in Chromium, and measures its words and the page's.
import assert from "node:assert/strict";
import { test } from "node:test";
import { with_tab } from "./support/chromium.mjs";

// Each text in the picture that's showing, and whether it's inside its state's box.
const measure = (tab) => tab.run(() => {
  const picture = document.getElementById("chart") ?? document.documentElement, found = [];
  let box;
  for (const part of picture.querySelectorAll("rect[rx='8'], text")) {
    const { left, right, top, bottom } = part.getBoundingClientRect();
    if (part.tagName === "rect") {
      box = { left, right, top, bottom };
    } else {
      const fits = box.left <= left && right <= box.right && box.top <= top && bottom <= box.bottom;
      found.push({ words: part.textContent, fits });
    }
  }

  return found;
});

async function draw(tab, chart) {
  await tab.paste_chart(chart);
  await tab.until(() => !!document.querySelector(".canvas:not([inert]) .chart"));
  const page = await measure(tab);
  await tab.click("Download");
  await tab.click("Chart, as SVG");
  await tab.open_picture("call-states.svg");
  return { page, file: await measure(tab) };
}

const fitting = (texts) => texts.map((words) => ({ words, fits: true }));

test("the page has the names whole, and the file has the rows too", () => with_tab(async (tab) => {
  const [user, network] = ["user", "network"].map((side) => `Awaiting Release Complete (${side})`);
  const { page, file } = await draw(tab, `state ${user}
  entry stop T308; send RELEASE COMPLETE; free channel
  on RELEASE COMPLETE with cause 102 -> ${network}
state ${network}
  after 4s T308 -> ${user} / report timer expiry to maintenance`);
  assert.deepEqual(file, fitting([
    user,
    "entry / stop T308; send RELEASE COMPLETE; free channel",
    "RELEASE COMPLETE with cause 102",
    network,
    "after 4s T308 / report timer expiry to maintenance",
  ]));
  assert.deepEqual(page, fitting([
    user,
    "entry / stop T308; send RELEASE C…",
    "RELEASE COMPLETE with cau…",
    network,
    "after 4s T308 / report timer expiry to ma…",
  ]));
}));
