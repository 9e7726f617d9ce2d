// Drives the built site in Chromium, for what a page test's browser can't be made to do.
import { spawn } from "node:child_process";
import { once } from "node:events";
import { mkdtemp, readFile, rm } from "node:fs/promises";
import { createServer } from "node:http";
import { tmpdir } from "node:os";
import { extname, join } from "node:path";
import { setTimeout as sleep } from "node:timers/promises";

const contentTypes = { ".html": "text/html", ".js": "text/javascript", ".css": "text/css" };

async function serve() {
  const server = createServer(async (request, response) => {
    const { pathname } = new URL(request.url, "http://site");
    const path = join(process.env.SITE, pathname === "/" ? "index.html" : pathname);
    const body = await readFile(path).catch(() => null);
    response.writeHead(body ? 200 : 404, { "content-type": contentTypes[extname(path)] ?? "" });
    response.end(body);
  });
  await once(server.listen(0, "127.0.0.1"), "listening");
  return server;
}

// Gives a function that sends a DevTools command down Chromium's pipe, and waits for its answer.
function connect(chromium) {
  const waiting = new Map();
  let lastId = 0, unread = "";
  chromium.stdio[4].setEncoding("utf8").on("data", (text) => {
    const messages = (unread + text).split("\0");
    unread = messages.pop();
    for (const message of messages.map((it) => JSON.parse(it))) waiting.get(message.id)?.(message);
  });

  return async (method, params = {}, sessionId) => {
    const id = ++lastId;
    chromium.stdio[3].write(JSON.stringify({ id, method, params, sessionId }) + "\0");
    const { result, error } = await new Promise((resolve) => waiting.set(id, resolve));
    if (error) throw new Error(`${method}: ${error.message}`);
    return result;
  };
}

class Tab {
  constructor(send, origin) { Object.assign(this, { send, origin }); }

  async run(expression) {
    const { result, exceptionDetails } =
      await this.send("Runtime.evaluate", { expression, awaitPromise: true, returnByValue: true });
    if (exceptionDetails) throw new Error(`${expression}: ${result.description}`);
    return result.value;
  }

  // A page that's still loading may have nothing to ask yet.
  async until(condition) {
    for (const end = Date.now() + 30_000; Date.now() < end; await sleep(50)) {
      if (await this.run(condition).catch(() => false)) return;
    }

    throw new Error(`${condition} never held. The page says: ${await this.run("document.body.innerText")}`);
  }

  shows(selector, text) {
    return this.until(`document.querySelector("${selector}").innerText === ${JSON.stringify(text)}`);
  }

  async visit(address) {
    await this.send("Page.navigate", { url: this.origin + address });
    await this.until(`location.search === "${address}" && document.querySelector("canvas").width > 300`);
  }

  // L and R are the ropes, and any other letter is its own key.
  async press(letters) {
    for (const letter of letters) {
      const key = { L: "ArrowLeft", R: "ArrowRight" }[letter] ?? letter;
      for (const type of ["keyDown", "keyUp"]) await this.send("Input.dispatchKeyEvent", { type, key });
    }
  }
}

// Takes some steps in a tab of a new browser, which has nothing saved, and lasts at most 4 minutes.
export async function inChromium(flags, steps) {
  const server = await serve();
  const profile = await mkdtemp(join(tmpdir(), "statues-"));
  const chromium = spawn(
    process.env.CHROME ?? process.env.CHROME_PATH ?? "chromium",
    ["--headless", "--no-sandbox", "--remote-debugging-pipe", `--user-data-dir=${profile}`, ...flags],
    { stdio: ["ignore", "ignore", "ignore", "pipe", "pipe"], timeout: 240_000 },
  );
  const ended = once(chromium, "exit");
  const send = connect(chromium);
  const takeSteps = async () => {
    const { targetId } = await send("Target.createTarget", { url: "about:blank" });
    const { sessionId } = await send("Target.attachToTarget", { targetId, flatten: true });
    const origin = `http://127.0.0.1:${server.address().port}/`;
    await steps(new Tab((method, params) => send(method, params, sessionId), origin), send);
  };

  try {
    await Promise.race([takeSteps(), ended.then(() => { throw new Error("Chromium ended early"); })]);
  } finally {
    chromium.kill();
    await ended;
    server.close();
    await rm(profile, { recursive: true, maxRetries: 10 });
  }
}
