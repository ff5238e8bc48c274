#!/usr/bin/env node
// Opens the built page in Chromium with its storage full, and checks that every button and message
// can be read. This is a script because a page test can't see an element's colors.
import { spawn } from "node:child_process";
import { mkdtempSync, readFileSync } from "node:fs";
import { rm } from "node:fs/promises";
import { createServer } from "node:http";
import { tmpdir } from "node:os";
import { extname, join } from "node:path";

const leastContrast = 4.5;
const types = { ".html": "text/html", ".css": "text/css", ".js": "text/javascript" };

const server = createServer((request, response) => {
  const file = request.url === "/" ? "index.html" : request.url;
  try {
    const body = readFileSync(join(process.env.SITE, file));
    response.writeHead(200, { "content-type": types[extname(file)] ?? "text/plain" }).end(body);
  } catch {
    response.writeHead(404).end();
  }
}).listen(0, "127.0.0.1");

const profile = mkdtempSync(join(tmpdir(), "contrast-"));
const flags = ["--headless", "--remote-debugging-pipe", `--user-data-dir=${profile}`];
if (process.env.STET_NO_BROWSER_SANDBOX) flags.push("--no-sandbox");
const chromium = spawn(process.env.CHROME_PATH ?? "chromium", flags, {
  stdio: ["ignore", "ignore", "ignore", "pipe", "pipe"],
  timeout: 120_000,
});
chromium.on("close", async () => {
  server.close();
  // Its helpers may go on writing here for a moment.
  await rm(profile, { recursive: true, force: true, maxRetries: 10 });
});

// Chromium's debugging protocol is JSON, with a zero byte after each message.
const waiting = [];
let unread = "", sessionId;
chromium.stdio[4].setEncoding("utf8").on("data", (text) => {
  const messages = (unread + text).split("\0");
  unread = messages.pop();
  for (const message of messages.map(JSON.parse)) waiting[message.id]?.(message);
});

async function send(method, params = {}) {
  const reply = await new Promise((resolve) => {
    const id = waiting.push(resolve) - 1;
    chromium.stdio[3].write(`${JSON.stringify({ id, method, params, sessionId })}\0`);
  });
  const problem = reply.error ?? reply.result.exceptionDetails;
  if (problem) throw new Error(`${method}: ${JSON.stringify(problem)}`);
  return reply.result;
}

async function inPage(code, argument) {
  const expression = `(${code})(${JSON.stringify(argument)})`;
  const request = { expression, awaitPromise: true, returnByValue: true };
  return (await send("Runtime.evaluate", request)).result.value;
}

// Waits for the button, and moves the pointer over it.
async function hover(label) {
  const at = await inPage(async (label) => {
    for (;;) {
      const button = [...document.querySelectorAll("button")]
        .find((each) => (each.ariaLabel ?? each.textContent) === label);
      const box = button?.getBoundingClientRect();
      if (box) return { x: box.x + box.width / 2, y: box.y + box.height / 2 };
      await new Promise(requestAnimationFrame);
    }
  }, label);
  await send("Input.dispatchMouseEvent", { type: "mouseMoved", ...at });
  return at;
}

async function click(label) {
  const at = await hover(label);
  for (const type of ["mousePressed", "mouseReleased"]) {
    await send("Input.dispatchMouseEvent", { type, ...at, button: "left", clickCount: 1 });
  }
}

// Runs in the page. Gives each piece of text in these elements, with its contrast by WCAG's formula.
async function contrasts(selector) {
  await new Promise(requestAnimationFrame);
  for (const animation of document.getAnimations()) animation.finish();
  const pen = new OffscreenCanvas(1, 1).getContext("2d");
  const luminance = (layers) => {
    for (const color of ["white", ...layers]) {
      pen.fillStyle = color;
      pen.fillRect(0, 0, 1, 1);
    }
    const [red, green, blue] = [...pen.getImageData(0, 0, 1, 1).data]
      .map((byte) => (byte <= 10 ? byte / 255 / 12.92 : ((byte / 255 + 0.055) / 1.055) ** 2.4));
    return 0.2126 * red + 0.7152 * green + 0.0722 * blue + 0.05;
  };
  const behind = (element) =>
    element ? [...behind(element.parentElement), getComputedStyle(element).backgroundColor] : [];

  return [...document.querySelectorAll(`:is(${selector}), :is(${selector}) *`)]
    .filter((element) => element.checkVisibility())
    .flatMap((element) => [...element.childNodes])
    .filter((node) => node instanceof Text && node.data.trim())
    .map(({ data, parentElement }) => {
      const paper = luminance(behind(parentElement));
      const ink = luminance([...behind(parentElement), getComputedStyle(parentElement).color]);
      return [data.trim(), Math.max(paper / ink, ink / paper)];
    });
}

async function expectReadable(where, mustShow) {
  const found = await inPage(contrasts, "button:enabled, [role=alert], [role=status]");
  const problems = [
    ...mustShow.filter((text) => !found.some(([seen]) => seen === text))
      .map((text) => `"${text}" isn't shown`),
    ...found.filter(([, contrast]) => contrast < leastContrast)
      .map(([text, contrast]) => `"${text}" has a contrast of ${contrast.toFixed(1)} to 1`),
  ];
  for (const problem of problems) console.error(`${where}: ${problem}`);
  if (problems.length > 0) process.exitCode = 1;
}

async function openWithFullStorage(mode) {
  sessionId = undefined;
  const { browserContextId } = await send("Target.createBrowserContext");
  const { targetId } = await send("Target.createTarget", { url: "about:blank", browserContextId });
  ({ sessionId } = await send("Target.attachToTarget", { targetId, flatten: true }));
  const screen = { width: 1280, height: 800, deviceScaleFactor: 1, mobile: false };
  await send("Emulation.setDeviceMetricsOverride", screen);
  const features = [{ name: "prefers-color-scheme", value: mode }];
  await send("Emulation.setEmulatedMedia", { features });
  await send("Page.navigate", { url: `http://127.0.0.1:${server.address().port}/` });
  await hover("Let it in");
  await inPage(() => {
    for (let size = 1 << 23, key = 0; size > 0;) {
      try { localStorage.setItem(key++, "x".repeat(size)); } catch { size >>= 1; }
    }
  });
}

try {
  for (const mode of ["light", "dark"]) {
    const warning = ["Your changes couldn't be saved on this device.", "Dismiss"];
    await openWithFullStorage(mode);
    await click("Let it in");
    for (const label of ["Dismiss", "Let it in"]) {
      await hover(label);
      await expectReadable(`${mode} mode, over ${label}`, warning);
    }
    for (const label of ["How to play", "New night"]) {
      await click(label);
      await hover("Back to the bay");
      await expectReadable(`${mode} mode, in ${label}`, ["Back to the bay"]);
      await click("Back to the bay");
    }
  }
} finally {
  chromium.kill();
}
