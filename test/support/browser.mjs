// Opens the built site in Chromium, for what Stet's page tests can't do: force colors, measure each
// line of text and read the screen's pixels.
import { spawn } from "node:child_process";
import { once } from "node:events";
import { mkdtemp, readFile, rm } from "node:fs/promises";
import { createServer } from "node:http";
import { tmpdir } from "node:os";
import { extname, join } from "node:path";

const types = { ".html": "text/html", ".js": "text/javascript", ".svg": "image/svg+xml" };

// Calls `use` with a function that opens a tab, and closes everything when that's done.
export async function withBrowser(use) {
  const server = createServer(serveFile).listen(0, "127.0.0.1");
  await once(server, "listening");
  const profile = await mkdtemp(join(tmpdir(), "pipeline-"));
  const flags = ["--headless", "--remote-debugging-pipe", `--user-data-dir=${profile}`];
  // Without this, a machine that has no mouse says so to the page.
  flags.push("--blink-settings=primaryPointerType=4,availablePointerTypes=4,primaryHoverType=2,availableHoverTypes=2");
  if (process.env.STET_NO_BROWSER_SANDBOX) flags.push("--no-sandbox");
  const chromium = spawn(process.env.CHROME_PATH ?? process.env.CHROME ?? "chromium", flags, {
    stdio: ["ignore", "ignore", "ignore", "pipe", "pipe"],
  });
  const closed = once(chromium, "close");
  const send = connect(chromium);
  try {
    await use((device) => openTab(send, `http://127.0.0.1:${server.address().port}`, device));
  } finally {
    send("Browser.close").catch(() => {});
    await closed;
    server.close();
    await rm(profile, { recursive: true, maxRetries: 5 });
  }
}

async function serveFile(request, response) {
  const path = new URL(request.url, "http://site").pathname.replace(/^\/$/, "/index.html");
  const body = await readFile(join(process.env.SITE, path)).catch(() => null);
  response.writeHead(body ? 200 : 404, { "content-type": types[extname(path)] ?? "text/plain" });
  response.end(body);
}

// Returns a function that sends one command of the DevTools protocol, and gives its answer.
function connect(chromium) {
  const waiting = new Map();
  let lastId = 0;
  let unread = "";
  chromium.stdio[4].setEncoding("utf8").on("data", (text) => {
    const messages = (unread + text).split("\0");
    unread = messages.pop();
    for (const { id, result, error } of messages.map((message) => JSON.parse(message))) {
      if (error) waiting.get(id).reject(new Error(error.message));
      else waiting.get(id)?.resolve(result);
      waiting.delete(id);
    }
  });
  chromium.on("close", () => waiting.forEach(({ reject }) => reject(new Error("Chromium closed"))));
  return (method, params, sessionId) =>
    new Promise((resolve, reject) => {
      waiting.set(++lastId, { resolve, reject });
      chromium.stdio[3].write(JSON.stringify({ id: lastId, method, params, sessionId }) + "\0");
    });
}

// With a mouse, the window's scroll bar takes some of its width.
async function openTab(sendToBrowser, origin, { touch = false, forced = false, dark = false }) {
  const { targetId } = await sendToBrowser("Target.createTarget", { url: "about:blank", newWindow: true });
  const { sessionId } = await sendToBrowser("Target.attachToTarget", { targetId, flatten: true });
  const send = (method, params) => sendToBrowser(method, params, sessionId);

  await send("Emulation.setFocusEmulationEnabled", { enabled: true });
  if (touch) await send("Emulation.setTouchEmulationEnabled", { enabled: true });
  await send("Emulation.setScrollbarsHidden", { hidden: touch });
  await send("Emulation.setEmulatedMedia", {
    features: [
      { name: "forced-colors", value: forced ? "active" : "none" },
      { name: "prefers-color-scheme", value: dark ? "dark" : "light" },
      { name: "prefers-reduced-motion", value: "reduce" },
    ],
  });

  // Calls a function in the page. It can use nothing from around it but its arguments.
  async function run(action, ...given) {
    const { result, exceptionDetails } = await send("Runtime.evaluate", {
      expression: `(${action})(...${JSON.stringify(given)})`,
      awaitPromise: true,
      returnByValue: true,
    });
    if (exceptionDetails) throw new Error(exceptionDetails.exception.description);
    return result.value;
  }

  // Waits until the page has something that matches the selector.
  async function waitFor(selector) {
    for (const deadline = Date.now() + 60_000; Date.now() < deadline; ) {
      if (await run((wanted) => document.querySelector(wanted) !== null, selector)) return;
      await new Promise((resolve) => setTimeout(resolve, 20));
    }
    throw new Error(`the page never had ${selector}`);
  }

  return {
    send,
    run,
    waitFor,
    async visit(address) {
      await send("Page.navigate", { url: origin + address });
      await waitFor("main");
    },
    resize: (width, height = 800) =>
      send("Emulation.setDeviceMetricsOverride", { width, height, deviceScaleFactor: 1, mobile: false }),
    screenshot: async () => (await send("Page.captureScreenshot")).data,
  };
}
