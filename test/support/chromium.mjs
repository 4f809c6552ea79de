// Drives the built site in Chromium, through the DevTools protocol. It's for what a page test can't
// do: give the browser's own commands, press a key on another layout, and draw a downloaded file.
import { spawn, spawnSync } from "node:child_process";
import { once } from "node:events";
import { mkdtemp, readFile, rm, writeFile } from "node:fs/promises";
import { createServer } from "node:http";
import { tmpdir } from "node:os";
import { extname, join } from "node:path";
import { setTimeout as sleep } from "node:timers/promises";
import { pathToFileURL } from "node:url";

const types = { ".html": "text/html", ".js": "text/javascript", ".css": "text/css" };
const modifiers = { ctrl: 2, meta: 4, shift: 8 };
const longest_run = 300_000;

// Runs `steps` with a tab that shows the site, in a browser that has never seen it.
export async function with_tab(steps) {
  const { CHROME, CHROME_PATH, SITE, SKIP_FILE, STET_NO_BROWSER_SANDBOX } = process.env;
  const program = [CHROME_PATH, CHROME, "chromium", "chromium-browser", "google-chrome"]
    .find((name) => name && spawnSync(name, ["--version"]).status === 0);
  if (!program) return writeFile(SKIP_FILE, "Chromium wasn't found.");

  const server = createServer(async (request, reply) => {
    const path = new URL(request.url, "http://site").pathname.replace(/^\/$/, "/index.html");
    const body = await readFile(join(SITE, path)).catch(() => null);
    reply.writeHead(body ? 200 : 404, { "content-type": types[extname(path)] ?? "" }).end(body);
  }).listen(0, "127.0.0.1");
  const folder = await mkdtemp(join(tmpdir(), "chart-test-"));
  const flags = ["--headless", "--remote-debugging-pipe", "--window-size=1400,900"];
  if (STET_NO_BROWSER_SANDBOX === "1") flags.push("--no-sandbox");
  const browser = spawn(program, [...flags, `--user-data-dir=${folder}`], {
    stdio: ["ignore", "ignore", "ignore", "pipe", "pipe"],
    timeout: longest_run,
  });
  const closed = once(browser, "close");
  try {
    const send = connect(browser);
    const { targetId } = await send("Target.createTarget", { url: "about:blank" });
    const { sessionId } = await send("Target.attachToTarget", { targetId, flatten: true });
    const address = `http://127.0.0.1:${server.address().port}/`;
    const tab = new Tab((method, params) => send(method, params, sessionId), address, folder);
    await send("Browser.setDownloadBehavior", { behavior: "allow", downloadPath: folder });
    await tab.send("Emulation.setFocusEmulationEnabled", { enabled: true });
    await tab.load();
    await steps(tab);
  } finally {
    browser.kill();
    await closed;
    server.close();
    await rm(folder, { recursive: true, maxRetries: 5 });
  }
}

// Each message on the pipes is JSON, and ends with a zero byte.
function connect(browser) {
  const waiting = new Map();
  let count = 0, unread = "";
  browser.stdio[4].setEncoding("utf8").on("data", (chunk) => {
    const messages = (unread + chunk).split("\0");
    unread = messages.pop();
    for (const { id, result, error } of messages.map((it) => JSON.parse(it))) {
      if (error) waiting.get(id)?.reject(new Error(error.message));
      else waiting.get(id)?.resolve(result);
    }
  });
  browser.on("close", () => waiting.forEach((it) => it.reject(new Error("Chromium has ended."))));
  return (method, params, sessionId) => new Promise((resolve, reject) => {
    waiting.set(++count, { resolve, reject });
    browser.stdio[3].write(JSON.stringify({ id: count, method, params, sessionId }) + "\0");
  });
}

class Tab {
  constructor(send, address, folder) { Object.assign(this, { send, address, folder }); }

  // Calls a function in the page, and returns its answer.
  async run(code, ...values) {
    const { result, exceptionDetails } = await this.send("Runtime.evaluate", {
      expression: `(${code})(...${JSON.stringify(values)})`,
      awaitPromise: true,
      returnByValue: true,
      userGesture: true,
    });
    if (exceptionDetails) throw new Error(result.description);
    return result.value;
  }

  async until(condition, ...values) {
    while (!(await this.run(condition, ...values))) await sleep(20);
  }

  drawn() { return this.run(() => new Promise((done) => requestAnimationFrame(() => done()))); }

  async load() {
    await this.run(() => { window.is_old = true; });
    await this.send("Page.navigate", { url: this.address });
    await this.until(() => !window.is_old && !!document.getElementById("source"));
  }

  text() { return this.run(() => document.getElementById("source").value); }

  async focus(selector) {
    await this.run((selector) => document.querySelector(selector).focus(), selector);
  }

  // Clicks the button or the menu item whose label begins with these words.
  async click(label) {
    await this.run((label) => {
      const button = [...document.querySelectorAll("button, [role=menuitem]")]
        .find((it) => (it.ariaLabel ?? it.textContent).trim().startsWith(label));
      button.focus();
      button.click();
    }, label);
    await this.drawn();
  }

  // `keys` is such as "ctrl+shift+z", and `place` is that key's letter on a US keyboard.
  async press(keys, { place = keys.at(-1), text, commands } = {}) {
    const names = keys.split("+"), letter = place.toUpperCase();
    const event = {
      key: names.pop(),
      code: `Key${letter}`,
      windowsVirtualKeyCode: letter.charCodeAt(0),
      modifiers: names.reduce((sum, name) => sum + modifiers[name], 0),
    };
    await this.send("Input.dispatchKeyEvent", { type: "keyDown", ...event, text, commands });
    await this.send("Input.dispatchKeyEvent", { type: "keyUp", ...event });
    await this.drawn();
  }

  async type(text) {
    for (const letter of text) await this.press(letter, { text: letter });
  }

  async paste(text) {
    await this.run((text) => navigator.clipboard.writeText(text), text);
    await this.command("paste");
  }

  // Gives one of the browser's own commands, as its Edit menu does.
  command(name) { return this.press("Unidentified", { place: "\0", commands: [name] }); }

  // Waits for an SVG file to be downloaded, and shows it in place of the page.
  async open_picture(name) {
    const path = join(this.folder, name);
    while (!(await readFile(path, "utf8").catch(() => ""))) await this.drawn();
    await this.send("Page.navigate", { url: pathToFileURL(path).href });
    await this.until(() => location.protocol === "file:" && document.readyState === "complete");
    await rm(path);
  }

  async paste_chart(text) {
    await this.focus("#source");
    await this.command("selectAll");
    await this.paste(text);
  }
}
