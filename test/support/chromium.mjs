// Serves a built site on the loopback address, and opens it in a real Chromium in real time.
import { spawn } from "node:child_process";
import { once } from "node:events";
import { mkdtemp, readFile, rm } from "node:fs/promises";
import { createServer } from "node:http";
import { tmpdir } from "node:os";
import { dirname, extname, join } from "node:path";

const contentTypes = { ".html": "text/html", ".js": "text/javascript", ".svg": "image/svg+xml" };

async function serve(folder) {
  const server = createServer(async (request, response) => {
    const { pathname } = new URL(request.url, "http://127.0.0.1");
    // The page's content policy allows only its own site's scripts, so that has the tests' too.
    const root = pathname.startsWith("/support/") ? dirname(import.meta.dirname) : folder;
    const file = join(root, pathname === "/" ? "index.html" : pathname);
    const body = await readFile(file).catch(() => null);
    response.writeHead(body ? 200 : 404, { "content-type": contentTypes[extname(file)] ?? "" });
    response.end(body);
  });
  await once(server.listen(0, "127.0.0.1"), "listening");
  return server;
}

// Returns a function that makes a DevTools call. Each message on the pipe ends with a zero byte.
function connect(browser) {
  const waiting = [];
  let unread = "";
  browser.stdio[4].setEncoding("utf8").on("data", (chunk) => {
    const messages = (unread + chunk).split("\0");
    unread = messages.pop();
    for (const reply of messages.map((text) => JSON.parse(text))) waiting[reply.id]?.(reply.result);
  });
  return (method, params, sessionId) =>
    new Promise((resolve) => {
      const id = waiting.push(resolve) - 1;
      browser.stdio[3].write(JSON.stringify({ id, method, params, sessionId }) + "\0");
    });
}

// `prepare` runs in the page before it loads. `steps` is given a function that runs code there, as
// if a person had just pressed something, one that changes the window's size or state, one that
// returns a PNG of it in base64, and one that makes any DevTools call. A `screen` gives the page that
// width and height, which may be less than any window's. A `fragment` goes on the end of its address.
export async function withPage(folder, prepare, steps, screen, fragment = "") {
  const server = await serve(folder);
  const profile = await mkdtemp(join(tmpdir(), "saucepan-"));
  const browser = spawn(
    process.env.CHROME_PATH ?? process.env.CHROME ?? "chromium",
    [
      "--headless",
      "--no-sandbox",
      "--remote-debugging-pipe",
      `--user-data-dir=${profile}`,
      // Without this, a page may change its address only 200 times in ten seconds.
      "--disable-ipc-flooding-protection",
    ],
    { stdio: ["ignore", "ignore", "ignore", "pipe", "pipe"], timeout: 180_000 },
  );
  const call = connect(browser);
  try {
    const { targetId } = await call("Target.createTarget", { url: "about:blank" });
    const { sessionId } = await call("Target.attachToTarget", { targetId, flatten: true });
    await call("Page.enable", {}, sessionId);
    if (screen) {
      const metrics = { ...screen, deviceScaleFactor: 1, mobile: false };
      await call("Emulation.setDeviceMetricsOverride", metrics, sessionId);
    }
    await call("Page.addScriptToEvaluateOnNewDocument", { source: `(${prepare})()` }, sessionId);
    const url = `http://127.0.0.1:${server.address().port}/${fragment}`;
    await call("Page.navigate", { url }, sessionId);
    const { windowId } = await call("Browser.getWindowForTarget", { targetId });
    const setWindow = (bounds) => call("Browser.setWindowBounds", { windowId, bounds });
    const inPage = async (code, ...values) => {
      const expression = `(${code})(...${JSON.stringify(values)})`;
      const options = { expression, awaitPromise: true, returnByValue: true, userGesture: true };
      const { result, exceptionDetails } = await call("Runtime.evaluate", options, sessionId);
      if (exceptionDetails) throw new Error(result.description);
      return result.value;
    };
    const screenshot = async () => (await call("Page.captureScreenshot", {}, sessionId)).data;
    await steps(inPage, setWindow, screenshot, (method, params) => call(method, params, sessionId));
  } finally {
    call("Browser.close");
    await once(browser, "exit");
    server.close();
    await rm(profile, { recursive: true, force: true, maxRetries: 10 });
  }
}
