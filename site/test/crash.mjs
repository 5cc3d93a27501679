#!/usr/bin/env node
// Plays the built site in Chromium, kills the browser, and opens the game again. A page test can't
// do that, since its browser never loses what it has stored.
import assert from "node:assert/strict";
import { spawn, spawnSync } from "node:child_process";
import { once } from "node:events";
import { existsSync, mkdtempSync, readFileSync, rmSync, writeFileSync } from "node:fs";
import { createServer } from "node:http";
import { tmpdir } from "node:os";
import { extname, join } from "node:path";
import { setTimeout as sleep } from "node:timers/promises";

const { SITE, SKIP_FILE, CHROME_PATH } = process.env;
const chromium = CHROME_PATH ?? "chromium";
if (spawnSync(chromium, ["--version"]).error) {
  writeFileSync(SKIP_FILE, "Chromium wasn't found on PATH, or by CHROME_PATH.");
  process.exit(0);
}

// Any address that isn't one of the site's files is an empty page.
const types = { ".js": "text/javascript", ".css": "text/css", ".svg": "image/svg+xml" };
const server = createServer((request, response) => {
  const file = join(SITE, request.url === "/" ? "index.html" : request.url);
  response.setHeader("content-type", types[extname(file)] ?? "text/html");
  response.end(existsSync(file) ? readFileSync(file) : "");
});
await once(server.listen(0, "127.0.0.1"), "listening");
const address = `http://127.0.0.1:${server.address().port}`;

// One tab of a browser, which keeps its profile from one start to the next.
class Browser {
  profile = mkdtempSync(join(tmpdir(), "wealth-on-the-hoof-"));
  replies = [];

  async start(path = "/") {
    const flags = ["--headless", "--no-sandbox", "--remote-debugging-pipe"];
    this.process = spawn(chromium, [...flags, `--user-data-dir=${this.profile}`], {
      stdio: ["ignore", "ignore", "ignore", "pipe", "pipe"],
      detached: true,
    });
    this.exit = once(this.process, "exit");

    let unread = "";
    this.process.stdio[3].on("error", () => {});
    this.process.stdio[4].on("error", () => {}).setEncoding("utf8").on("data", text => {
      const messages = (unread + text).split("\0");
      unread = messages.pop();
      for (const reply of messages.map(it => JSON.parse(it))) this.replies[reply.id]?.(reply.result);
    });

    const { targetId } = await this.send("Target.createTarget", { url: "about:blank" });
    this.tab = (await this.send("Target.attachToTarget", { targetId, flatten: true })).sessionId;
    await this.send("Page.navigate", { url: address + path }, this.tab);
  }

  send(method, params, sessionId) {
    return new Promise((resolve, reject) => {
      const id = this.replies.push(resolve) - 1;
      this.process.stdio[3].write(JSON.stringify({ id, method, params, sessionId }) + "\0");
      this.exit.then(() => reject(Error(`the browser ended during ${method}`)));
    });
  }

  // Runs `code` in the page until it gives `wanted`.
  async expect(wanted, code, ...values) {
    const expression = `(${code})(...${JSON.stringify(values)})`;
    let found;
    for (const deadline = Date.now() + 20_000; Date.now() < deadline; await sleep(50)) {
      found = (await this.send("Runtime.evaluate", { expression }, this.tab))?.result.value;
      if (found === wanted) return;
    }
    assert.equal(found, wanted, `${code.name} ${values}`);
  }

  async press(...labels) {
    for (const label of labels) await this.expect(true, press, label);
  }

  async close() {
    this.send("Browser.close").catch(() => {});
    await this.exit;
  }

  async kill() {
    if (this.process.exitCode === null && this.process.signalCode === null) {
      process.kill(-this.process.pid, "SIGKILL");
    }
    await this.exit;
  }

  // The game has to show the same before and after.
  async crashAt(wanted) {
    await this.expect(wanted, standing);
    await sleep(2000);
    await this.kill();
    await this.start();

    // What the crash took comes back just after the page opens, so its first look proves nothing.
    await this.expect(wanted, standing);
    await sleep(500);
    await this.expect(wanted, standing);
  }
}

// These run in the page.
function press(label) {
  const controls = [...document.querySelectorAll("button:enabled, [role=button]")];
  const control = controls.find(it => (it.ariaLabel ?? it.textContent) === label);
  return control?.dispatchEvent(new MouseEvent("click", { bubbles: true })) !== undefined;
}

function enter(selector, text) {
  const field = document.querySelector(selector);
  field.value = text;
  return field.dispatchEvent(new Event("input", { bubbles: true }));
}

function saveAsBefore(origin, save) {
  localStorage.setItem("wealth-on-the-hoof", JSON.stringify(save));
  return location.origin === origin;
}

function standing() {
  const year = document.querySelector(".year")?.textContent.split(" of ")[0];
  const labels = [...document.querySelectorAll(".fortune [role=img]")].map(it => it.ariaLabel);
  const heading = document.querySelector("hgroup p").textContent;
  return year ? [year, heading, ...labels].join(", ") : heading;
}

async function begin(browser) {
  await browser.expect(true, enter, "label input", "14");
  await browser.press("Begin");
}

async function playYear(browser) {
  await browser.press("Camp at Larch Vale", "Summer at Larch Vale");
  await browser.press("Camp at Crane Lake", "Winter at Crane Lake", "Wait for the thaw");
}

const fourthSpring = "Year 4, Spring, 12 horses, 52 sheep, 35 goats";
const welcome = "Three generations, eighteen winters";

const scenarios = {
  async "three quick years outlast a crash"(browser) {
    await browser.start();
    await begin(browser);
    for (let year = 1; year <= 3; year++) await playYear(browser);
    await browser.crashAt(fourthSpring);
  },

  async "a dealing, its Undo and starting over each outlast a crash"(browser) {
    await browser.start();
    await begin(browser);
    await browser.press("Visit Dorj", "Give");
    await browser.expect(true, enter, "[aria-label='For Dorj: sheep']", "3");
    await browser.press("Make the gift");
    await browser.crashAt("Year 1, Spring, 8 horses, 47 sheep, 30 goats");
    await browser.press("Undo");
    await browser.crashAt("Year 1, Spring, 8 horses, 50 sheep, 30 goats");
    await browser.press("New game", "Start over");
    await browser.crashAt(welcome);
  },

  async "a game from an earlier release keeps its new moves, and stays erased"(browser) {
    await browser.start("/empty");
    await browser.expect(true, saveAsBefore, address, { saga: { seed: 14, moves: [] } });
    await browser.close();

    await browser.start();
    for (let year = 1; year <= 3; year++) await playYear(browser);
    await browser.crashAt(fourthSpring);
    await browser.press("New game", "Start over");
    await browser.crashAt(welcome);
  },
};

for (const [name, scenario] of Object.entries(scenarios)) {
  const browser = new Browser();
  try {
    await scenario(browser);
    console.log(`ok: ${name}`);
  } catch (error) {
    console.log(`FAILED: ${name}: ${error.message}`);
    process.exitCode = 1;
  } finally {
    await browser.kill();
    rmSync(browser.profile, { recursive: true, maxRetries: 5 });
  }
}

server.closeAllConnections();
server.close();
