// Opens the built site in Chromium, for what Stet's own test tabs can't set.
import { spawn } from "node:child_process";
import { once } from "node:events";
import { mkdtemp, readFile, rm } from "node:fs/promises";
import { createServer } from "node:http";
import { tmpdir } from "node:os";
import { extname, join } from "node:path";

const types = { ".html": "text/html", ".js": "text/javascript", ".css": "text/css" };

async function serve(site) {
  const server = createServer(async (request, response) => {
    const path = request.url === "/" ? "/index.html" : request.url;
    const body = await readFile(join(site, path)).catch(() => null);
    response.writeHead(body ? 200 : 404, { "content-type": types[extname(path)] ?? "text/plain" });
    response.end(body);
  });
  await once(server.listen(0, "127.0.0.1"), "listening");
  return server;
}

// Returns a function that sends one command of the DevTools protocol, and gives its result.
function connect(chromium, ended) {
  const waiting = new Map();
  let sent = 0, unread = "";
  chromium.stdio[4].setEncoding("utf8").on("data", text => {
    const messages = (unread + text).split("\0");
    unread = messages.pop();
    for (const message of messages.map(it => JSON.parse(it))) waiting.get(message.id)?.(message);
  });
  return (method, params, sessionId) => new Promise((resolve, reject) => {
    ended.then(() => reject(new Error(`${method}: Chromium has ended`)), reject);
    waiting.set(++sent, ({ result, error }) =>
      error ? reject(new Error(`${method}: ${error.message}`)) : resolve(result));
    chromium.stdio[3].write(JSON.stringify({ id: sent, method, params, sessionId }) + "\0");
  });
}

// `prepare` runs in the page before its own script. `use` is given `send`, for the protocol's
// commands, and `run`, which calls a function in the page.
export async function withPage(prepare, use) {
  const server = await serve(process.env.SITE);
  const profile = await mkdtemp(join(tmpdir(), "masthead-"));
  const flags = ["--headless", "--remote-debugging-pipe", `--user-data-dir=${profile}`];
  if (process.env.STET_NO_BROWSER_SANDBOX === "1") flags.push("--no-sandbox");
  const chromium = spawn(process.env.CHROME_PATH ?? "chromium", flags, {
    stdio: ["ignore", "ignore", "ignore", "pipe", "pipe"],
  });
  const ended = once(chromium, "exit");
  const command = connect(chromium, ended);
  try {
    const { targetId } = await command("Target.createTarget", { url: "about:blank" });
    const { sessionId } = await command("Target.attachToTarget", { targetId, flatten: true });
    const send = (method, params) => command(method, params, sessionId);
    const run = async (action, ...args) => {
      const expression = `(${action})(...${JSON.stringify(args)})`;
      const { result, exceptionDetails } =
        await send("Runtime.evaluate", { expression, awaitPromise: true, returnByValue: true });
      if (exceptionDetails) throw new Error(result.description);
      return result.value;
    };
    await send("Page.enable");
    await send("Page.addScriptToEvaluateOnNewDocument", { source: `(${prepare})()` });
    await send("Page.navigate", { url: `http://127.0.0.1:${server.address().port}/` });
    await use({ send, run });
  } finally {
    server.close();
    await Promise.allSettled([command("Browser.close"), ended]);
    await rm(profile, { recursive: true, force: true, maxRetries: 5 });
  }
}
