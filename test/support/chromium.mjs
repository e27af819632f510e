// Serves the built site, and drives it in Chromium in real time.
import { spawn } from "node:child_process";
import { once } from "node:events";
import { mkdtemp, readFile, rm } from "node:fs/promises";
import { createServer } from "node:http";
import { tmpdir } from "node:os";
import { extname, join } from "node:path";
import { setTimeout as sleep } from "node:timers/promises";

const contentTypes = { ".html": "text/html", ".js": "text/javascript", ".css": "text/css" };
const keyCodes = { ArrowLeft: 37, ArrowUp: 38, ArrowRight: 39, ArrowDown: 40, e: 69, s: 83, t: 84 };

// Calls `use` with a function that opens a tab. `extras` are more files to serve, by their paths.
export async function withChromium(extras, use) {
  const server = await serve(extras);
  const profile = await mkdtemp(join(tmpdir(), "seal-"));
  const flags = ["--headless", "--disable-gpu", "--remote-debugging-pipe", `--user-data-dir=${profile}`];

  // Chromium's sandbox won't start as root.
  if (process.getuid() === 0) flags.push("--no-sandbox");
  const program = process.env.CHROME ?? process.env.CHROME_PATH ?? "chromium";
  const chromium = spawn(program, flags, { stdio: ["ignore", "ignore", "ignore", "pipe", "pipe"] });
  const [send, closed] = [connect(chromium), once(chromium, "close")];
  const origin = `http://127.0.0.1:${server.address().port}`;
  try {
    await use((address, firstScript) => openTab(send, origin + address, firstScript));
  } finally {
    chromium.kill();
    await closed;
    server.close();
    await rm(profile, { recursive: true, force: true, maxRetries: 10 });
  }
}

async function serve(extras) {
  const server = createServer(async (request, response) => {
    const path = new URL(request.url, "http://site").pathname.replace(/\/$/, "/index.html");
    const body = extras[path] ?? await readFile(join(process.env.SITE, path)).catch(() => null);
    response.writeHead(body ? 200 : 404, { "content-type": contentTypes[extname(path)] ?? "" });
    response.end(body);
  });
  await once(server.listen(0, "127.0.0.1"), "listening");
  return server;
}

// Returns a function that sends one command of the DevTools protocol, and waits for its result.
function connect(chromium) {
  const waiting = new Map();
  let lastId = 0, unread = "";
  chromium.stdio[4].setEncoding("utf8").on("data", text => {
    const messages = (unread + text).split("\0");
    unread = messages.pop();
    for (const reply of messages.map(message => JSON.parse(message))) waiting.get(reply.id)?.(reply);
  });

  return (method, params, sessionId) => new Promise((resolve, reject) => {
    const id = ++lastId;
    waiting.set(id, ({ result, error }) => error ? reject(new Error(error.message)) : resolve(result));
    chromium.stdio[3].write(JSON.stringify({ id, method, params, sessionId }) + "\0");
  });
}

// `firstScript` runs in each page that the tab loads, before the page's own.
async function openTab(sendToBrowser, url, firstScript = "") {
  const { targetId } = await sendToBrowser("Target.createTarget", { url: "about:blank" });
  const { sessionId } = await sendToBrowser("Target.attachToTarget", { targetId, flatten: true });
  const send = (method, params) => sendToBrowser(method, params, sessionId);
  const tab = {
    async evaluate(expression) {
      const options = { expression, awaitPromise: true, returnByValue: true };
      const { result, exceptionDetails } = await send("Runtime.evaluate", options);
      if (exceptionDetails) throw new Error(`${expression}: ${result.description}`);
      return result.value;
    },

    // A condition that can't be read yet, as between two pages, counts as false.
    async waitFor(condition) {
      const deadline = Date.now() + 30_000;
      while (!await tab.evaluate(`Boolean(${condition})`).catch(() => false)) {
        if (Date.now() > deadline) throw new Error(`this never came true: ${condition}`);
        await sleep(20);
      }
    },

    async press(key) {
      for (const type of ["keyDown", "keyUp"]) {
        await send("Input.dispatchKeyEvent", { type, key, windowsVirtualKeyCode: keyCodes[key] });
      }
    },

    // This hides the other tabs, whose timers then run only on each whole second.
    async switchTo() {
      await sendToBrowser("Target.activateTarget", { targetId });
      await tab.waitFor("!document.hidden");
    },

    resize: (width, height) =>
      send("Emulation.setDeviceMetricsOverride", { width, height, deviceScaleFactor: 1, mobile: false }),

    setTouchScreen: enabled => send("Emulation.setTouchEmulationEnabled", { enabled }),

    deny: name => sendToBrowser("Browser.setPermission", { permission: { name }, setting: "denied" }),

    close: () => sendToBrowser("Target.closeTarget", { targetId }),

    async reload() {
      await tab.evaluate("window.isOldPage = true; setTimeout(() => location.reload())");
      await tab.waitFor(`!window.isOldPage && document.querySelector("canvas")`);
    },

    async click(selector) {
      const element = `document.querySelector(${JSON.stringify(selector)})`;
      const box = await tab.evaluate(`${element}.getBoundingClientRect().toJSON()`);
      const [x, y] = [box.x + box.width / 2, box.y + box.height / 2];
      for (const type of ["mousePressed", "mouseReleased"]) {
        await send("Input.dispatchMouseEvent", { type, x, y, button: "left", clickCount: 1 });
      }
    },
  };

  await send("Page.enable");
  await tab.resize(400, 800);
  await send("Page.addScriptToEvaluateOnNewDocument", { source: firstScript });
  await send("Page.navigate", { url });
  await tab.waitFor(`document.querySelector("canvas")`);
  return tab;
}
