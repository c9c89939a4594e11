// Drives the built page in a Chromium of its own, for what a page test can't do: kill the browser,
// or slow it down.
import { spawn } from "node:child_process";
import { once } from "node:events";
import { readFile } from "node:fs/promises";
import { createServer } from "node:http";
import { extname, join } from "node:path";
import { setTimeout as sleep } from "node:timers/promises";

const types = { ".html": "text/html", ".js": "text/javascript", ".css": "text/css" };

const server = createServer(async (request, response) => {
  const { pathname } = new URL(request.url, "http://127.0.0.1");
  const file = join(process.env.SITE, pathname === "/" ? "index.html" : pathname);
  const body = await readFile(file).catch(() => null);
  response.writeHead(body ? 200 : 404, { "content-type": types[extname(file)] ?? "text/plain" });
  response.end(body);
});
await once(server.listen(0, "127.0.0.1").unref(), "listening");

// Runs `steps` in a browser that keeps its data in `profile`, and then kills it without warning.
export async function withBrowser(profile, steps) {
  const flags = ["--headless", "--remote-debugging-pipe", "--window-size=1280,1000"];
  if (process.env.STET_NO_BROWSER_SANDBOX) flags.push("--no-sandbox");
  const program = process.env.CHROME ?? process.env.CHROME_PATH ?? "chromium";
  const child = spawn(program, [...flags, `--user-data-dir=${profile}`], {
    detached: true,
    stdio: ["ignore", "ignore", "ignore", "pipe", "pipe"],
  });

  try {
    const call = connect(child.stdio[3], child.stdio[4]);
    const { targetId } = await call("Target.createTarget", { url: "about:blank" });
    const { sessionId } = await call("Target.attachToTarget", { targetId, flatten: true });
    const tab = new Tab((method, params) => call(method, params, sessionId));
    await tab.send("Page.enable");
    await steps(tab);
  } finally {
    process.kill(-child.pid, "SIGKILL");
    await once(child, "close");
  }
}

// Chromium's messages are JSON, and each ends with a zero byte.
function connect(requests, replies) {
  const waiting = [];
  let unfinished = "";
  replies.setEncoding("utf8").on("data", (text) => {
    const messages = (unfinished + text).split("\0");
    unfinished = messages.pop();
    for (const message of messages.map((it) => JSON.parse(it))) waiting[message.id]?.(message);
  });

  return async (method, params, sessionId) => {
    const { promise, resolve } = Promise.withResolvers();
    const id = waiting.push(resolve) - 1;
    requests.write(`${JSON.stringify({ id, method, params, sessionId })}\0`);
    const { result, error } = await promise;
    if (error) throw new Error(`${method}: ${error.message}`);
    return result;
  };
}

class Tab {
  constructor(send) {
    this.send = send;
  }

  // These three take a function that runs in the page.
  async ask(question, ...args) {
    const expression = `(${question})(...${JSON.stringify(args)})`;
    const reply = await this.send("Runtime.evaluate", { expression, returnByValue: true });
    if (reply.exceptionDetails) throw new Error(reply.result.description);
    return reply.result.value;
  }

  async waitFor(question, ...args) {
    const deadline = Date.now() + 60_000;
    while (!(await this.ask(question, ...args))) {
      if (Date.now() > deadline) throw new Error(`this never came true: ${question}`);
      await sleep(2);
    }
  }

  beforeEachPage(setUp) {
    return this.send("Page.addScriptToEvaluateOnNewDocument", { source: `(${setUp})()` });
  }

  // This returns as soon as `selector` matches something.
  async open(day, selector = ".board") {
    await this.send("Page.navigate", { url: `http://127.0.0.1:${server.address().port}/?day=${day}` });
    await this.waitFor((it) => document.querySelector(it) !== null, selector);
  }

  async press(key, modifiers = 0) {
    for (const type of ["keyDown", "keyUp"]) {
      await this.send("Input.dispatchKeyEvent", { type, key, modifiers });
    }
  }

  async type(letters) {
    for (const letter of letters.toLowerCase()) await this.press(letter);
  }

  async click(selector) {
    const box = await this.ask((it) => document.querySelector(it).getBoundingClientRect().toJSON(), selector);
    const place = { x: box.x + box.width / 2, y: box.y + box.height / 2, button: "left", clickCount: 1 };
    for (const type of ["mousePressed", "mouseReleased"]) {
      await this.send("Input.dispatchMouseEvent", { type, ...place });
    }
  }
}
