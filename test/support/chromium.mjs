// Serves a built site on the loopback address, and opens it in a real Chromium in real time.
import { spawn } from "node:child_process";
import { once } from "node:events";
import { mkdtemp, readFile, rm } from "node:fs/promises";
import { createServer } from "node:http";
import { setPriority, tmpdir } from "node:os";
import { dirname, extname, join } from "node:path";
import * as helpers from "./helpers.mjs";

const contentTypes = { ".html": "text/html", ".js": "text/javascript", ".svg": "image/svg+xml" };

async function serve(folder) {
  const server = createServer(async (request, response) => {
    const { pathname } = new URL(request.url, "http://127.0.0.1");
    // The page's content policy allows only its own site's scripts, so that has the tests' too.
    const root = pathname.startsWith("/support/") ? dirname(import.meta.dirname) : folder;
    const file = join(root, pathname === "/" ? "index.html" : pathname);
    const body = await readFile(file).catch(() => null);
    response.writeHead(body ? 200 : 404, { "content-type": contentTypes[extname(file)] ?? "" });
    response.end(body);
  });
  await once(server.listen(0, "127.0.0.1"), "listening");
  return server;
}

// Returns a function that makes a DevTools call. Each message on the pipe ends with a zero byte.
function connect(browser) {
  const waiting = [];
  let unread = "";
  browser.stdio[4].setEncoding("utf8").on("data", (chunk) => {
    const messages = (unread + chunk).split("\0");
    unread = messages.pop();
    for (const reply of messages.map((text) => JSON.parse(text))) waiting[reply.id]?.(reply.result);
  });
  return (method, params, sessionId) =>
    new Promise((resolve) => {
      const id = waiting.push(resolve) - 1;
      browser.stdio[3].write(JSON.stringify({ id, method, params, sessionId }) + "\0");
    });
}

// The source of a call to make in the page, where the function has only helpers.mjs around it.
const callOf = (code, ...values) => `(${code})(...${JSON.stringify(values)})`;

// What a script can do with its page.
function controlsOf(call, sessionId, windowId) {
  const devTools = (method, params) => call(method, params, sessionId);
  return {
    devTools,

    // Runs a function in the page, as if a person had just pressed something.
    async inPage(code, ...values) {
      const expression = callOf(code, ...values);
      const options = { expression, awaitPromise: true, returnByValue: true, userGesture: true };
      const { result, exceptionDetails } = await devTools("Runtime.evaluate", options);
      if (exceptionDetails) throw new Error(result.description);
      return result.value;
    },

    // `font` is the size that's chosen in the browser's settings.
    async setScreen({ width, height, font }) {
      if (font) await devTools("Page.setFontSizes", { fontSizes: { standard: font } });
      const metrics = { width, height, deviceScaleFactor: 1, mobile: false };
      await devTools("Emulation.setDeviceMetricsOverride", metrics);
    },

    // Changes the real window's size or state.
    setWindow: (bounds) => call("Browser.setWindowBounds", { windowId, bounds }),

    // Returns a PNG in base64.
    screenshot: async () => (await devTools("Page.captureScreenshot")).data,
  };
}

// Opens the site that SITE names, and runs `steps` on it. These are the options:
// - `prepare` lists what to run in the page before it loads. Each is a function, or a list of one
//   and its arguments.
// - `screen` gives the page a width and a height, which may be less than any window's.
// - `link` goes on the end of the page's address.
// - `isRealTime` is for a script that goes by the clock. Scripts run side by side, so any other
//   gives way to it.
export async function withPage({ prepare = [], screen, link = "", isRealTime = false }, steps) {
  if (!isRealTime) setPriority(19);
  const server = await serve(process.env.SITE);
  const profile = await mkdtemp(join(tmpdir(), "saucepan-"));
  const browser = spawn(
    process.env.CHROME_PATH ?? process.env.CHROME ?? "chromium",
    [
      "--headless",
      "--no-sandbox",
      "--remote-debugging-pipe",
      `--user-data-dir=${profile}`,
      // Without this, a page may change its address only 200 times in ten seconds.
      "--disable-ipc-flooding-protection",
    ],
    { stdio: ["ignore", "ignore", "ignore", "pipe", "pipe"], timeout: 180_000 },
  );
  const call = connect(browser);
  try {
    const { targetId } = await call("Target.createTarget", { url: "about:blank" });
    const { sessionId } = await call("Target.attachToTarget", { targetId, flatten: true });
    const { windowId } = await call("Browser.getWindowForTarget", { targetId });
    const page = controlsOf(call, sessionId, windowId);
    await page.devTools("Page.enable");
    if (screen) await page.setScreen(screen);
    const definitions = Object.entries(helpers).map(([name, code]) => `window.${name} = ${code}`);
    const source = [...definitions, ...prepare.map((step) => callOf(...[step].flat()))].join(";");
    await page.devTools("Page.addScriptToEvaluateOnNewDocument", { source });
    await page.devTools("Page.navigate", { url: `http://127.0.0.1:${server.address().port}/${link}` });
    await steps(page);
  } finally {
    call("Browser.close");
    await once(browser, "exit");
    server.close();
    await rm(profile, { recursive: true, force: true, maxRetries: 10 });
  }
}
