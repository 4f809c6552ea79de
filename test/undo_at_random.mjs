#!/usr/bin/env node
// Mixes random edits with every way of asking for Undo and Redo, from everywhere that the focus can
// be. undo_past_faults.mjs has the particular cases that once went wrong.
import assert from "node:assert/strict";
import { test } from "node:test";
import { with_tab } from "./support/chromium.mjs";

const chart = (name) => `state ${name}\n  on x -> B\nstate B\n  after 5s -> ${name}\n`;

// The last is a change that the page makes itself, which the browser's history doesn't know of.
const edits = [
  (tab, name) => tab.paste_chart(chart(name)),
  async (tab, name) => {
    await tab.paste_chart(chart(name));
    await tab.paste("// ");
    await tab.type("ab");
  },
  async (tab) => {
    await tab.focus("#wait-length");
    await tab.type("x");
  },
  async (tab, name) => {
    await tab.paste_chart(chart(name));
    await tab.click("x in B");
    await tab.click("Insert this line");
  },
];

// Each is what's pressed, the key's place on a US keyboard, and the button that it stands for.
const keys = [
  ["ctrl+z", "z", "Undo"],
  ["meta+z", "z", "Undo"],
  ["ctrl+shift+Z", "z", "Redo"],
  ["ctrl+y", "y", "Redo"],
  ["ctrl+я", "z", "Undo"], // Russian
  ["ctrl+shift+Я", "z", "Redo"],
  ["ctrl+н", "y", "Redo"],
  ["ctrl+ζ", "z", "Undo"], // Greek
  ["ctrl+z", "y", "Undo"], // German
  ["ctrl+y", "z", "Redo"],
  ["ctrl+;", "z", null], // Dvorak
  ["ctrl+à", "z", null], // BÉPO
];

const asks = [
  ...keys.map(([pressed, place, button]) => ({
    name: `${pressed} at ${place}`,
    button,
    make: (tab) => tab.press(pressed, { place }),
  })),
  ...["undo", "redo"].flatMap((command) => [
    { name: `the menu's ${command}`, make: (tab) => tab.command(command) },

    // A browser's extension may do this, and then the page isn't asked first.
    {
      name: `a script's ${command}`,
      make: (tab) => tab.run((it) => document.execCommand(it), command),
    },
  ]),
];

const places = {
  "the text": (tab) => tab.focus("#source"),
  "a button": (tab) => tab.focus("[aria-label=Help]"),
  "nowhere": (tab) => tab.run(() => document.activeElement.blur()),
};

// What the user has: the text, what's saved of it, and whether the two buttons can be clicked.
async function look(tab) {
  await tab.drawn();
  return tab.run(() => ({
    text: document.getElementById("source").value,
    saved: Object.values(localStorage).filter((it) => it.startsWith('"')),
    enabled: [...document.querySelectorAll(".editor header button:enabled")]
      .map((it) => it.textContent),
  }));
}

test("Undo and Redo do as the buttons do, or nothing, and never give a new text", () =>
  with_tab(async (tab) => {
    let seed = 1, moves = 0;
    const below = (count) => (seed = seed * 48271 % 2147483647) % count;
    const had = new Set([await tab.text()]);
    await tab.run(() => {
      window.typed = [];
      document.addEventListener("input", ({ inputType, target }) => {
        if (!inputType.startsWith("history")) typed.push(target.value);
      }, true);
    });

    for (const [place, go] of Object.entries(places)) {
      for (const ask of asks) {
        for (let count = 0; count < 2; count++) {
          await edits[below(edits.length)](tab, `S${had.size}`);
          had.add(await tab.text());
        }
        for (const text of await tab.run(() => typed.splice(0))) had.add(text);
        for (let count = below(3); count > 0; count--) await tab.click("Undo");

        const before = await look(tab), what = `${ask.name}, with the focus in ${place}`;
        const moved = before.enabled.includes(ask.button);
        await go(tab);
        await ask.make(tab);
        const after = await look(tab);
        assert.ok(had.has(after.text), `${what}, gave a new text:\n${after.text}`);
        if (moved) {
          moves += 1;
          assert.notEqual(after.text, before.text, `${what}, did nothing`);
          await tab.click(ask.button === "Undo" ? "Redo" : "Undo");
        }
        assert.deepEqual(await look(tab), before, `${what}, wasn't as the buttons are`);
      }
    }

    assert.ok(moves >= 20, `only ${moves} keys had a step to take`);
  }));

test("Undo and Redo in any field but the text leave the chart and its history alone", () =>
  with_tab(async (tab) => {
    const fields = "input:not([type=file]), textarea:not(#source), select, [contenteditable]";
    for (const name of ["A", "Other", "Third"]) await tab.paste_chart(chart(name));
    await tab.click("Undo");
    const before = await look(tab);
    assert.deepEqual(before.enabled, ["Undo", "Redo"]);

    // Whatever fields there are get tried, so one that's added later does too.
    for (const scope of ["main", "dialog[open]"]) {
      if (scope !== "main") await tab.click("timeout in Other");
      const selector = `${scope} :is(${fields})`;
      const count = await tab.run((it) => document.querySelectorAll(it).length, selector);
      assert.ok(count > 0);
      for (let index = 0; index < count; index++) {
        for (const ask of asks) {
          const name = await tab.run((selector, index) => {
            const field = document.querySelectorAll(selector)[index];
            field.focus();
            return field.labels?.[0]?.textContent;
          }, selector, index);
          await tab.type("x");

          // The field's own steps run out, and then the browser goes on to the text's.
          for (let time = 0; time < 3; time++) {
            await ask.make(tab);
            assert.deepEqual(await look(tab), before, `${ask.name} in “${name}” changed the chart`);
          }
        }
      }
    }
  }));
