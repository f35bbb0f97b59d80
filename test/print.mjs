#!/usr/bin/env node
// Presses Print on the built site, and reads the PDF that Chromium makes of it. Page tests see the
// print styles, but not the button's effect, the color of the ink or where the sheets break.
import assert from "node:assert/strict";
import { spawn } from "node:child_process";
import { once } from "node:events";
import { existsSync, mkdtempSync, readFileSync, rmSync } from "node:fs";
import { createServer } from "node:http";
import { tmpdir } from "node:os";
import { extname, join } from "node:path";
import { inflateSync } from "node:zlib";

const { SITE, CHROME, CHROME_PATH } = process.env;
const types = { ".html": "text/html", ".js": "text/javascript", ".css": "text/css" };

function serve(request, response) {
  const file = join(SITE, request.url === "/" ? "index.html" : request.url);
  if (!existsSync(file)) return response.writeHead(404).end();
  response.setHeader("content-type", types[extname(file)] ?? "image/svg+xml");
  response.end(readFileSync(file));
}

// Returns a function that sends a DevTools command, and waits for its result.
function connect(browser) {
  const waiting = [];
  let unread = "";
  browser.stdio[4].on("data", (chunk) => {
    const messages = (unread + chunk).split("\0");
    unread = messages.pop();
    for (const message of messages.map((text) => JSON.parse(text))) waiting[message.id]?.(message);
  });

  return async (method, params, sessionId) => {
    const id = waiting.length;
    browser.stdio[3].write(JSON.stringify({ id, method, params, sessionId }) + "\0");
    const { result, error } = await new Promise((resolve) => waiting.push(resolve));
    assert.equal(error ?? result.exceptionDetails, undefined);
    return result;
  };
}

// This runs in the page.
async function pressPrint() {
  const printed = new Promise((resolve) => (window.print = resolve));
  for (const label of ["On the day", "Print"]) {
    const find = () => [...document.querySelectorAll("button")].find((it) => it.innerText === label);
    while (!find()) await new Promise((resolve) => setTimeout(resolve, 50));
    find().click();
  }

  const timeout = new Promise((_, fail) => setTimeout(fail, 20_000, "Print did nothing"));
  await Promise.race([printed, timeout]);
}

// Each card is an article in the PDF's tags, whose pieces say which sheet they're on.
function checkCards(pdf) {
  const found = [...pdf.matchAll(/^(\d+) 0 obj\n(.*?)endobj/gms)];
  const objects = new Map(found.map(([, number, body]) => [number, body]));
  const isWithin = (number, card) =>
    number === card || (number && isWithin(objects.get(number).match(/\/P (\d+) 0 R/)?.[1], card));

  const cards = [...objects.keys()].filter((number) => /\/S \/Art\b/.test(objects.get(number)));
  assert.equal(cards.length, 10, "each of the example's dishes has a card");
  for (const card of cards) {
    const pieces = [...objects].filter(([number]) => isWithin(number, card));
    const sheets = new Set(pieces.flatMap(([, body]) => body.match(/\/Pg \d+/g) ?? []));
    assert.equal(sheets.size, 1, "a card is on one sheet");
  }
}

// Printers leave out backgrounds, so dark mode's pale text would be lost on white paper.
function checkInk(pdf) {
  const inks = [];
  for (const [, bytes] of pdf.matchAll(/ stream\n(.*?)\nendstream/gs)) {
    const drawing = inflateSync(Buffer.from(bytes, "latin1")).toString("latin1");
    let color = [0, 0, 0];
    for (const [step, ...parts] of drawing.matchAll(/([\d.]+) ([\d.]+) ([\d.]+) rg$|^BT$/gm)) {
      if (step === "BT") inks.push(color);
      else color = parts.map(Number);
    }
  }

  assert.ok(inks.length > 0, "there's text on the sheets");
  assert.deepEqual(inks.filter(([red, green, blue]) => (red + green + blue) / 3 > 0.5), []);
}

const server = createServer(serve).listen(0, "127.0.0.1");
const profile = mkdtempSync(join(tmpdir(), "potluck-print-"));

// Chromium's sandbox isn't available to root, and this only opens our own site.
const flags = ["--headless", "--remote-debugging-pipe", `--user-data-dir=${profile}`];
if (process.getuid() === 0) flags.push("--no-sandbox");
const stdio = ["ignore", "ignore", "ignore", "pipe", "pipe"];
const browser = spawn(CHROME || CHROME_PATH || "chromium", flags, { stdio, timeout: 120_000 });
const send = connect(browser);

try {
  const { targetId } = await send("Target.createTarget", { url: "about:blank" });
  const { sessionId } = await send("Target.attachToTarget", { targetId, flatten: true });
  const tab = (method, params) => send(method, params, sessionId);
  const features = [{ name: "prefers-color-scheme", value: "dark" }];
  await tab("Emulation.setEmulatedMedia", { features });
  await tab("Page.navigate", { url: `http://127.0.0.1:${server.address().port}/` });
  await tab("Runtime.evaluate", { expression: `(${pressPrint})()`, awaitPromise: true });

  // Letter, A4 and A5, in inches.
  for (const [paperWidth, paperHeight] of [[8.5, 11], [8.27, 11.69], [5.83, 8.27]]) {
    const options = { paperWidth, paperHeight, generateTaggedPDF: true };
    const pdf = atob((await tab("Page.printToPDF", options)).data);
    checkCards(pdf);
    checkInk(pdf);
  }
} finally {
  server.close();
  send("Browser.close");
  await once(browser, "exit");
  rmSync(profile, { recursive: true, force: true, maxRetries: 10 });
}
