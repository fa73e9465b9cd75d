#!/usr/bin/env node
// Wiggles in real time beside a long shelf, in Chromium. A page test's clock stands still while the
// page works, so only this can see the wheel jerk. Run it on a quiet machine:
//
//     stet build && slow/long-shelf.mjs
import assert from "node:assert/strict";
import { spawn } from "node:child_process";
import { once } from "node:events";
import { mkdtemp, readFile, rm } from "node:fs/promises";
import { createServer } from "node:http";
import { tmpdir } from "node:os";
import { extname, join } from "node:path";
import { setTimeout as sleep } from "node:timers/promises";

const site = process.env.SITE ?? "site/tmp/site";
const types = { ".html": "text/html", ".js": "text/javascript", ".css": "text/css" };
const server = createServer(async (request, response) => {
  const file = join(site, request.url === "/" ? "index.html" : request.url);
  const body = await readFile(file).catch(() => null);
  response.writeHead(body ? 200 : 404, { "content-type": types[extname(file)] ?? "" }).end(body);
}).listen(0, "127.0.0.1");

const profile = await mkdtemp(join(tmpdir(), "long-shelf-"));
const chromium = spawn(
  process.env.CHROME_PATH ?? "chromium",
  ["--headless", "--no-sandbox", "--remote-debugging-pipe", `--user-data-dir=${profile}`],
  { stdio: ["ignore", "ignore", "ignore", "pipe", "pipe"], timeout: 300_000 },
);

const waiting = [];
let unread = "", sessionId;
chromium.stdio[4].setEncoding("utf8").on("data", (text) => {
  const messages = (unread + text).split("\0");
  unread = messages.pop();
  for (const message of messages.map((it) => JSON.parse(it))) waiting[message.id]?.(message);
});

async function send(method, params = {}) {
  const { result, error } = await new Promise((resolve) => {
    const id = waiting.push(resolve) - 1;
    chromium.stdio[3].write(JSON.stringify({ id, method, params, sessionId }) + "\0");
  });

  assert(!error && !result.exceptionDetails, JSON.stringify(error ?? result));
  return result;
}

async function inPage(work, ...args) {
  const expression = `(${work})(...${JSON.stringify(args)})`;
  return (await send("Runtime.evaluate", { expression, awaitPromise: true, returnByValue: true }))
    .result.value;
}

async function click(label) {
  await inPage((label) => {
    [...document.querySelectorAll("button")].find((it) => it.innerText.trim() === label).click();
  }, label);
}

async function reload() {
  await send("Page.navigate", { url: `http://127.0.0.1:${server.address().port}/` });
  await sleep(1000);
}

// Kicks and wiggles. Gives the offer or the advice, and the frames a second.
async function wiggle() {
  const box = await inPage(() => document.querySelector("#wheel").getBoundingClientRect().toJSON());
  const mouse = (type, ms) => send("Input.dispatchMouseEvent", {
    type,
    x: box.x + box.width * (0.5 + (0.7 + 0.1 * Math.sin((2 * Math.PI * ms) / 400)) / 2.6),
    y: box.y + box.height / 2,
    button: "left",
    clickCount: 1,
  });

  await click("Kick");
  const frames = inPage(async () => {
    let count = 0;
    for (const end = performance.now() + 4400; performance.now() < end; count++) {
      await new Promise(requestAnimationFrame);
    }

    return count;
  });

  // Each move is awaited, since a real mouse gives the page only one in a frame.
  await mouse("mousePressed", 0);
  for (const start = performance.now(); performance.now() - start < 4400; ) {
    await mouse("mouseMoved", performance.now() - start);
  }

  await mouse("mouseReleased", 4400);
  const verdict = await inPage(
    () => document.querySelector(".coach :is(.primary, p:last-child)").innerText,
  );

  return { verdict, rate: Math.round((await frames) / 4.4) };
}

// Runs in the page, and copies the record of Plate 1 until the shelf has this many.
async function fillShelf(count) {
  const done = (request) =>
    new Promise((resolve) => (request.onsuccess = () => resolve(request.result)));
  const database = await done(indexedDB.open("stet-files/"));
  const files = database.transaction("files", "readwrite").objectStore("files");
  const [first] = await done(files.getAll(IDBKeyRange.bound("shelf/", "shelf0")));
  for (let number = 2; number <= count; number++) {
    const body = JSON.stringify({ ...JSON.parse(first.body), number });
    files.put({ ...first, key: `shelf/plate-${number}`, body });
  }

  await new Promise((resolve) => (files.transaction.oncomplete = resolve));
}

// Runs in the page, and counts the plates that show a picture within 5 s of being scrolled to.
async function countPictures() {
  let count = 0;
  for (const canvas of document.querySelectorAll(".shelf canvas")) {
    canvas.scrollIntoView();
    const isPainted = () => canvas.getContext("2d").getImageData(128, 128, 1, 1).data[3] > 0;
    for (const end = performance.now() + 5000; !isPainted() && performance.now() < end; ) {
      await new Promise(requestAnimationFrame);
    }

    if (isPainted()) count++;
  }

  return count;
}

try {
  const { targetId } = await send("Target.createTarget", { url: "about:blank" });
  ({ sessionId } = await send("Target.attachToTarget", { targetId, flatten: true }));
  const screen = { width: 1366, height: 800, deviceScaleFactor: 1, mobile: false };
  await send("Emulation.setDeviceMetricsOverride", screen);
  await reload();
  await sleep(2000);
  await wiggle();
  for (const button of ["Even to 11", "Echo in", "Echo in", "Fire the plate"]) await click(button);
  await sleep(3000);

  const tries = [];
  for (const plates of [1, 100, 200]) {
    await inPage(fillShelf, plates);
    for (let i = 0; i < 3; i++) {
      await reload();
      tries.push({ plates, ...(await wiggle()) });
      await click("Wipe");
    }
  }

  console.table(tries);
  const usualRate = Math.min(...tries.slice(0, 3).map((it) => it.rate));
  assert(tries.every((it) => it.verdict === "Even to 11"), "a long shelf changed the count");
  assert(tries.every((it) => it.rate >= 0.8 * usualRate), "a long shelf slowed the wheel");
  assert.equal(await inPage(countPictures), 204);
} finally {
  chromium.kill();
  await once(chromium, "exit");
  server.close();
  await rm(profile, { recursive: true, maxRetries: 5 });
}
