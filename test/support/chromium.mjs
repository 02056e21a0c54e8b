// Serves the built site on the loopback address, and drives a headless Chromium through a pipe.
import assert from "node:assert/strict";
import { spawn } from "node:child_process";
import { once } from "node:events";
import { mkdtemp, readFile, rm } from "node:fs/promises";
import { createServer } from "node:http";
import { tmpdir } from "node:os";
import { extname, join } from "node:path";

const types = { ".html": "text/html", ".js": "text/javascript", ".css": "text/css" };

async function serve(folder) {
  const server = createServer(async (request, response) => {
    const { pathname } = new URL(request.url, "http://127.0.0.1");
    const file = join(folder, pathname === "/" ? "index.html" : pathname);
    const body = await readFile(file).catch(() => null);
    const type = types[extname(file)] ?? "application/octet-stream";
    response.writeHead(body ? 200 : 404, { "content-type": type }).end(body);
  });
  await once(server.listen(0, "127.0.0.1"), "listening");
  return server;
}

// Returns a function that sends a DevTools command, and waits for its result.
function connect(chromium) {
  const [input, output] = chromium.stdio.slice(3);
  const waiting = [];
  let unread = "";
  output.setEncoding("utf8").on("data", (chunk) => {
    const messages = (unread + chunk).split("\0");
    unread = messages.pop();
    for (const { id, result, error } of messages.map((message) => JSON.parse(message))) {
      if (error) waiting[id].reject(new Error(error.message));
      else waiting[id]?.resolve(result);
    }
  });
  output.on("close", () => waiting.forEach((it) => it.reject(new Error("Chromium has stopped"))));
  return (method, params, sessionId) => new Promise((resolve, reject) => {
    const id = waiting.push({ resolve, reject }) - 1;
    input.write(JSON.stringify({ id, method, params, sessionId }) + "\0");
  });
}

// What a script can do in a tab. `send` takes any DevTools command.
function tabFor(send, address) {
  async function run(expression) {
    const reply = await send("Runtime.evaluate", { expression, returnByValue: true });
    assert.equal(reply.exceptionDetails, undefined);
    return reply.result.value;
  }

  async function waitFor(condition) {
    for (let tries = 0; tries < 600; tries++) {
      if (await run(`Boolean(${condition})`)) return;
      await new Promise((resolve) => setTimeout(resolve, 100));
    }
    assert.fail(`the page never had ${condition}`);
  }

  // Loads the page, with this JSON as the plan that the browser has kept.
  async function open(plan) {
    await send("Page.enable");
    await send("Page.addScriptToEvaluateOnNewDocument", {
      source: `localStorage.setItem("plan", ${JSON.stringify(plan)})`,
    });
    await send("Page.navigate", { url: address });
  }

  return { send, run, waitFor, open };
}

// Calls `steps` with a new tab, and returns what that does.
export async function withTab(site, steps) {
  const server = await serve(site);
  const profile = await mkdtemp(join(tmpdir(), "print-test-"));

  // Chromium keeps its sandbox, unless that's turned off for the page tests too.
  const flags = ["--headless", "--remote-debugging-pipe", `--user-data-dir=${profile}`];
  if (process.env.STET_NO_BROWSER_SANDBOX === "1") flags.push("--no-sandbox");
  const chromium = spawn(process.env.CHROME_PATH ?? process.env.CHROME ?? "chromium", flags, {
    stdio: ["ignore", "ignore", "ignore", "pipe", "pipe"],
    timeout: 180_000,
  });
  const stopped = once(chromium, "close");
  try {
    const send = connect(chromium);
    const { targetId } = await send("Target.createTarget", { url: "about:blank" });
    const { sessionId } = await send("Target.attachToTarget", { targetId, flatten: true });
    const address = `http://127.0.0.1:${server.address().port}/`;
    return await steps(tabFor((method, params) => send(method, params, sessionId), address));
  } finally {
    chromium.kill();
    await stopped;
    server.close();
    await rm(profile, { recursive: true, maxRetries: 10 });
  }
}
