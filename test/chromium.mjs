// Opens the built site in Chromium, for what a page test can't set or time.
import { spawn } from "node:child_process";
import { once } from "node:events";
import { mkdtempSync, readFileSync, rmSync } from "node:fs";
import { createServer } from "node:http";
import { tmpdir } from "node:os";
import { extname, join } from "node:path";

const types = { ".html": "text/html", ".js": "text/javascript", ".css": "text/css" };

// The GPU is drawn in software, which is slow, so it's given no work.
const noDrawing = `for (const name of ["draw", "drawIndexed"]) GPURenderPassEncoder.prototype[name] = () => {}`;

function serve(request, response) {
  const path = new URL(request.url, "http://site").pathname.replace(/\/$/, "/index.html");
  try {
    const body = readFileSync(join(process.env.SITE, path));
    response.writeHead(200, { "content-type": types[extname(path)] ?? "text/plain" }).end(body);
  } catch {
    response.writeHead(404).end();
  }
}

// Runs `steps` with a blank tab, and then shuts the browser.
export async function withTab(steps) {
  const server = createServer(serve).listen(0, "127.0.0.1");
  await once(server, "listening");
  const profile = mkdtempSync(join(tmpdir(), "commas-"));
  const flags = [
    "--headless", "--remote-debugging-pipe", `--user-data-dir=${profile}`, "--enable-unsafe-webgpu",
    "--use-webgpu-adapter=swiftshader", "--enable-features=Vulkan", "--use-vulkan=swiftshader",
    "--use-angle=swiftshader",
  ];

  // Chromium can't have its sandbox as root.
  if (process.getuid() === 0) flags.push("--no-sandbox");
  const browser = spawn(process.env.CHROME_PATH ?? "chromium", flags, {
    stdio: ["ignore", "ignore", "ignore", "pipe", "pipe"],
  });

  const replies = new Map();
  let unread = "", sent = 0, sessionId;
  browser.stdio[4].setEncoding("utf8").on("data", (text) => {
    const messages = (unread + text).split("\0");
    unread = messages.pop();
    for (const message of messages.map((one) => JSON.parse(one))) replies.get(message.id)?.(message);
  });

  async function send(method, params = {}) {
    const id = ++sent;
    browser.stdio[3].write(JSON.stringify({ id, method, params, sessionId }) + "\0");
    const { result, error } = await new Promise((resolve) => replies.set(id, resolve));
    if (error) throw new Error(`${method}: ${error.message}`);
    return result;
  }

  // Calls a function in the page, and gives its result.
  async function run(code, ...args) {
    const expression = `(${code})(...${JSON.stringify(args)})`;
    const reply = await send("Runtime.evaluate", { expression, awaitPromise: true, returnByValue: true });
    if (reply.exceptionDetails) throw new Error(reply.exceptionDetails.exception.description);
    return reply.result.value;
  }

  async function until(code, ...args) {
    while (!(await run(code, ...args))) await new Promise((resolve) => setTimeout(resolve, 20));
  }

  // `setUp` runs in the page before its own code does.
  async function visit(address, setUp = () => {}) {
    const source = `${noDrawing}; (${setUp})()`;
    const { identifier } = await send("Page.addScriptToEvaluateOnNewDocument", { source });
    await send("Page.navigate", { url: `http://127.0.0.1:${server.address().port}${address}` });
    await until(() => document.querySelector("footer") !== null);
    await send("Page.removeScriptToEvaluateOnNewDocument", { identifier });
  }

  const resize = (width, height) =>
    send("Emulation.setDeviceMetricsOverride", { width, height, deviceScaleFactor: 1, mobile: false });

  try {
    const { targetId } = await send("Target.createTarget", { url: "about:blank" });
    ({ sessionId } = await send("Target.attachToTarget", { targetId, flatten: true }));
    await send("Page.enable");
    await steps({ send, run, until, visit, resize });
  } finally {
    sessionId = undefined;
    send("Browser.close");
    await once(browser, "exit");
    server.close();
    rmSync(profile, { recursive: true, force: true, maxRetries: 5 });
  }
}
