#!/usr/bin/env node
// Saves the guide from the built page, opens that file in Chromium, measures its square and looks at
// its cuts. This is a script because a page test's tab can only load the page itself.
import assert from "node:assert/strict";
import { spawn } from "node:child_process";
import { once } from "node:events";
import fs from "node:fs";
import { createServer } from "node:http";
import { tmpdir } from "node:os";
import path from "node:path";
import { setTimeout as sleep } from "node:timers/promises";
import { pathToFileURL } from "node:url";

const pixelsPerMm = 96 / 25.4;

function findChromium() {
  const names = ["chromium", "chromium-browser", "google-chrome", "chrome-headless-shell"];
  const folders = process.env.PATH.split(path.delimiter);
  const onPath = folders.flatMap((folder) => names.map((name) => path.join(folder, name)));
  return process.env.CHROME ?? process.env.CHROME_PATH ?? onPath.find(fs.existsSync);
}

function serve(site) {
  const types = { ".html": "text/html", ".js": "text/javascript", ".css": "text/css" };
  return createServer((request, response) => {
    const { pathname } = new URL(request.url, "http://127.0.0.1");
    const file = path.join(site, pathname === "/" ? "index.html" : pathname);
    if (!fs.existsSync(file)) return response.writeHead(404).end();
    response.writeHead(200, { "content-type": types[path.extname(file)] ?? "text/plain" });
    response.end(fs.readFileSync(file));
  }).listen(0, "127.0.0.1");
}

// Returns a function that sends one DevTools command, and waits for its result.
function connect(browser) {
  const waiting = [];
  let unread = "";
  browser.stdio[4].setEncoding("utf8").on("data", (chunk) => {
    const messages = (unread + chunk).split("\0");
    unread = messages.pop();
    for (const reply of messages.map((text) => JSON.parse(text))) waiting[reply.id]?.(reply);
  });
  return async (method, params, sessionId) => {
    browser.stdio[3].write(JSON.stringify({ id: waiting.length, method, params, sessionId }) + "\0");
    const reply = await new Promise((resolve) => waiting.push(resolve));
    assert.ok(!reply.error, `${method}: ${reply.error?.message}`);
    return reply.result;
  };
}

async function until(what, condition) {
  for (let tries = 0; tries < 600; tries++) {
    if (await condition()) return;
    await sleep(100);
  }
  assert.fail(`gave up waiting for ${what}`);
}

async function openTab(send, url, selector) {
  const { targetId } = await send("Target.createTarget", { url: "about:blank" });
  const { sessionId } = await send("Target.attachToTarget", { targetId, flatten: true });
  const command = (method, params) => send(method, params, sessionId);
  const options = { returnByValue: true, awaitPromise: true };
  const evaluate = async (expression) =>
    (await command("Runtime.evaluate", { expression, ...options })).result.value;
  await command("Page.navigate", { url });
  await until(selector, () => evaluate(`document.querySelector("${selector}") !== null`));
  return { command, evaluate };
}

// Returns a tab that shows the saved guide of one of the examples.
async function saveGuide(send, page, folder, example) {
  const file = path.join(folder, "offcuts-guide.html");
  fs.rmSync(file, { force: true });
  await page.command("Page.bringToFront");
  for (const label of [example, "Save guide"]) {
    await page.evaluate(
      `[...document.querySelectorAll("button")].find((it) => it.textContent === "${label}").click()`,
    );
  }
  await until("the download", () => fs.existsSync(file) && fs.statSync(file).size > 0);
  return openTab(send, pathToFileURL(file).href, ".guide li");
}

// This runs in the guide's tab. It paints the template, and returns the numbers of the cuts that are
// no darker than the paper somewhere along their length.
async function findHiddenCuts() {
  const svg = document.querySelector(".template svg");
  const box = svg.viewBox.baseVal;
  const picture = new Image();
  picture.src = `data:image/svg+xml,${encodeURIComponent(new XMLSerializer().serializeToString(svg))}`;
  await picture.decode();
  const [scale, size] = [10, 10 * box.width];
  const canvas = new OffscreenCanvas(size, size).getContext("2d", { willReadFrequently: true });
  canvas.drawImage(picture, 0, 0, size, size);
  return [...svg.querySelectorAll(".cut")].flatMap((cut, at) => {
    for (let mm = 0; mm < cut.getTotalLength(); mm += 0.5) {
      const { x, y } = cut.getPointAtLength(mm);
      const [, green] = canvas.getImageData((x - box.x) * scale, (y - box.y) * scale, 1, 1).data;
      if (green > 200) return [at + 1];
    }
    return [];
  });
}

async function checkGuides(send, url, folder) {
  await send("Browser.setDownloadBehavior", { behavior: "allow", downloadPath: folder });
  const page = await openTab(send, url, "#stage .piece");
  for (const example of ["Garden", "Lotus", "Whirlpool", "Shutters"]) {
    const guide = await saveGuide(send, page, folder, example);
    const hidden = await guide.evaluate(`(${findHiddenCuts})()`);
    assert.deepEqual(hidden, [], `in ${example}, parts of these cuts can't be seen: ${hidden}`);
    await checkSize(guide);
  }
}

// A print is shrunk if it's wider than its page, which is 190 mm on A4 with the usual margins.
async function checkSize(guide) {
  for (const [media, widthMm] of [["screen", 340], ["print", 190]]) {
    const width = Math.floor(widthMm * pixelsPerMm);
    await guide.command("Emulation.setEmulatedMedia", { media });
    await guide.command("Emulation.setDeviceMetricsOverride", {
      width, height: 1000, deviceScaleFactor: 1, mobile: false,
    });
    const square = await guide.evaluate(
      `document.querySelector(".template rect").getBoundingClientRect().toJSON()`,
    );
    for (const mm of [square.width / pixelsPerMm, square.height / pixelsPerMm]) {
      assert.ok(Math.abs(mm - 150) < 0.3, `in ${media}, a side of the square is ${mm} mm`);
    }
    const needed = await guide.evaluate("document.documentElement.scrollWidth");
    assert.ok(square.left >= 0 && needed <= width, `in ${media}, the guide overflows its page`);
  }
}

const chromium = findChromium();
if (!chromium) {
  fs.writeFileSync(process.env.SKIP_FILE, "Chromium wasn't found.");
  process.exit(0);
}

const folder = fs.mkdtempSync(path.join(tmpdir(), "guide-"));
const server = serve(process.env.SITE);
await once(server, "listening");
const url = `http://127.0.0.1:${server.address().port}/`;
const flags = ["--headless", "--remote-debugging-pipe", "--disable-background-networking"];
flags.push(`--user-data-dir=${folder}/profile`);

// Chromium has no sandbox for root. It opens nothing here but this project's own files.
if (process.getuid?.() === 0) flags.push("--no-sandbox");

// Chromium's helpers outlive it for a moment, and write to its profile. They share its stderr, so
// with that as a pipe, "close" waits for them too.
const stdio = ["ignore", "ignore", "pipe", "pipe", "pipe"];
const browser = spawn(chromium, flags, { stdio, timeout: 120_000 });
browser.stderr.pipe(process.stderr);
const closed = once(browser, "close");
try {
  const stopped = closed.then(() => assert.fail("Chromium stopped early"));
  await Promise.race([checkGuides(connect(browser), url, folder), stopped]);
} finally {
  browser.kill();
  await closed;
  server.close();
  fs.rmSync(folder, { recursive: true, force: true, maxRetries: 10 });
}
