#!/usr/bin/env node
// Repeats, step by step, the faults that were found with the browser's own Undo, and with Ctrl+Z on
// a keyboard that has no Z. undo_at_random.mjs looks for others of their kind.
import assert from "node:assert/strict";
import { test } from "node:test";
import { setTimeout as sleep } from "node:timers/promises";
import { with_tab } from "./support/chromium.mjs";

const first = "state A\n  on x -> B\nstate B\n  on y -> A";
const second = "state C\n  on p -> D\nstate D\n  on q -> C\n";
const inserted = second.replace("-> D\n", "-> D\n  ignore q\n");

async function paste_and_insert(tab) {
  await tab.paste_chart(first);
  await tab.load();
  await tab.paste_chart(second);
  await tab.click("q in C");
  await tab.click("Insert this line");
  assert.equal(await tab.text(), inserted);
  await tab.focus("#source");
}

test("the browser's Undo doesn't join an old chart on", () => with_tab(async (tab) => {
  await paste_and_insert(tab);
  await tab.command("undo");
  assert.equal(await tab.text(), inserted);
  await tab.load();
  assert.equal(await tab.text(), inserted);
}));

test("repeating the browser's Undo in “Wait for” doesn't change the chart", () =>
  with_tab(async (tab) => {
    await paste_and_insert(tab);
    await tab.focus("#wait-length");
    await tab.type("45x");
    for (let count = 0; count < 6; count++) {
      await tab.command("undo");
      assert.equal(await tab.text(), inserted);
    }
  }));

test("Ctrl+Z and then the browser's Undo in “Wait for” leave the chart and its history alone", () =>
  with_tab(async (tab) => {
    const [start, line] = ["state A\n  after 5s -> B\nstate B\n", "  on lift -> A"];
    const can_redo = () =>
      tab.run(() => !document.querySelector(".editor button + button").disabled);
    await tab.paste_chart(start);
    await sleep(1500);
    await tab.paste(line);
    await tab.focus("#wait-length");
    await tab.type("45x");
    for (let count = 0; count <= 6; count++) {
      await (count === 0 ? tab.press("ctrl+z") : tab.command("undo"));
      assert.deepEqual([await tab.text(), await can_redo()], [start + line, false]);
    }

    await tab.click("Undo");
    assert.equal(await tab.text(), start);
  }));

test("the browser's Undo reaches “Wait for” from that field, but not from the text", () =>
  with_tab(async (tab) => {
    const typed = () => tab.run(() => document.getElementById("wait-length").value);
    await tab.focus("#wait-length");
    await tab.command("selectAll");
    await tab.type("45x");
    await tab.focus("#source");
    await tab.command("undo");
    assert.equal(await typed(), "45x");
    await tab.focus("#wait-length");
    await tab.command("undo");
    assert.equal(await typed(), "10s");
  }));

test("Ctrl+Z works where the key's letter is “я”", () => with_tab(async (tab) => {
  await paste_and_insert(tab);
  await tab.press("ctrl+я", { place: "z" });
  assert.equal(await tab.text(), second);
  await tab.press("ctrl+я", { place: "z" });
  assert.equal(await tab.text(), first);
  await tab.load();
  assert.equal(await tab.text(), first);
}));
