// Serves the built site on the loopback address, and drives it in a headless Chromium.
import { spawn, spawnSync } from "node:child_process";
import { once } from "node:events";
import { mkdtemp, readFile, rm } from "node:fs/promises";
import { createServer } from "node:http";
import { tmpdir } from "node:os";
import { extname, join } from "node:path";
import { setTimeout as sleep } from "node:timers/promises";

const PATIENCE_MS = 30_000;
const TYPES = {
  ".css": "text/css",
  ".html": "text/html",
  ".js": "text/javascript",
  ".mjs": "text/javascript",
  ".svg": "image/svg+xml",
};

async function serveSite() {
  const server = createServer(async (request, response) => {
    const path = new URL(request.url, "http://127.0.0.1").pathname.replace(/\/$/, "/index.html");
    const body = await readFile(join(process.env.SITE, path)).catch(() => null);
    response.writeHead(body ? 200 : 404, { "content-type": TYPES[extname(path)] ?? "text/plain" });
    response.end(body);
  });
  await once(server.listen(0, "127.0.0.1"), "listening");
  return server;
}

function startChromium(profile) {
  const program = [process.env.CHROME_PATH, "chromium", "chromium-browser", "google-chrome"]
    .find((name) => name && spawnSync(name, ["--version"]).status == 0);
  if (!program) throw new Error("Chromium isn't on PATH, or at CHROME_PATH");
  return spawn(program, [
    "--headless",
    "--remote-debugging-pipe",
    `--user-data-dir=${profile}`,
    "--disable-background-networking",
    "--autoplay-policy=document-user-activation-required",
    // The samples are still made, but whoever runs this doesn't have to hear them.
    "--mute-audio",
    // Chromium won't start as root with its sandbox.
    ...(process.getuid?.() === 0 ? ["--no-sandbox"] : []),
  ], { stdio: ["ignore", "ignore", "ignore", "pipe", "pipe"] });
}

// Returns a function that sends a command of the DevTools protocol, and gives its result.
function connect(chromium) {
  const waiting = new Map();
  let lastId = 0, unread = "";
  chromium.stdio[4].setEncoding("utf8").on("data", (text) => {
    const messages = (unread + text).split("\0");
    unread = messages.pop();
    for (const message of messages.map((each) => JSON.parse(each))) {
      waiting.get(message.id)?.(message);
      waiting.delete(message.id);
    }
  });
  chromium.on("exit", () => waiting.forEach((reply) => reply({ error: { message: "it quit" } })));

  return async (method, params = {}, sessionId) => {
    const id = ++lastId;
    chromium.stdio[3].write(JSON.stringify({ id, method, params, sessionId }) + "\0");
    const { result, error } = await new Promise((resolve) => waiting.set(id, resolve));
    if (error) throw new Error(`Chromium didn't do ${method}: ${error.message}`);
    return result;
  };
}

function pageOf(send, sessionId) {
  async function run(expression, userGesture = false) {
    const { result, exceptionDetails } =
      await send("Runtime.evaluate", { expression, userGesture, returnByValue: true }, sessionId);
    if (exceptionDetails) throw new Error(`${expression} threw ${result.description}`);
    return result.value;
  }

  async function waitUntil(condition, what) {
    const deadline = Date.now() + PATIENCE_MS;
    while (!await run(`Boolean(${condition})`)) {
      if (Date.now() > deadline) throw new Error(`gave up waiting for ${what}`);
      await sleep(20);
    }
  }

  async function click(label) {
    const button = `[...document.querySelectorAll("button:enabled")]
      .find((button) => (button.ariaLabel ?? button.textContent.trim()) == "${label}")`;
    await waitUntil(button, `the button ${label}`);
    await run(`${button}.click()`, true);
  }

  const resize = (width, height) => send(
    "Emulation.setDeviceMetricsOverride",
    { width, height, deviceScaleFactor: 1, mobile: false },
    sessionId,
  );
  const setTouch = (enabled) => send("Emulation.setTouchEmulationEnabled", { enabled }, sessionId);

  return { run, waitUntil, click, resize, setTouch };
}

// Gives `work` a function `open(script, check, path)`, which loads the site in a new tab with that
// script run first, and has `check` use the page.
export async function withBrowser(work) {
  const server = await serveSite();
  const profile = await mkdtemp(join(tmpdir(), "our-song-"));
  const chromium = startChromium(profile);
  const exited = once(chromium, "exit");
  const send = connect(chromium);
  try {
    await work(async (source, check, path = "/") => {
      const { targetId } = await send("Target.createTarget", { url: "about:blank" });
      const { sessionId } = await send("Target.attachToTarget", { targetId, flatten: true });
      await send("Page.enable", {}, sessionId);
      await send("Page.addScriptToEvaluateOnNewDocument", { source }, sessionId);
      const url = `http://127.0.0.1:${server.address().port}${path}`;
      await send("Page.navigate", { url }, sessionId);
      await check(pageOf(send, sessionId));
      await send("Target.closeTarget", { targetId });
    });
  } finally {
    chromium.kill();
    await exited;
    server.close();
    await rm(profile, { recursive: true, force: true, maxRetries: 10 });
  }
}
