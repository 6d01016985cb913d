// Opens the built site in Chromium, for the few checks that Stet's page tests can't make.
import { spawn } from "node:child_process";
import { once } from "node:events";
import { mkdtempSync, readFileSync, existsSync } from "node:fs";
import { rm } from "node:fs/promises";
import { createServer } from "node:http";
import { tmpdir } from "node:os";
import { extname, join } from "node:path";

const types = { ".html": "text/html", ".js": "text/javascript", ".css": "text/css" };

function serve(request, response) {
  const file = join(process.env.SITE, request.url === "/" ? "index.html" : request.url);
  if (!existsSync(file)) return response.writeHead(404).end();
  response.writeHead(200, { "content-type": types[extname(file)] ?? "application/octet-stream" });
  response.end(readFileSync(file));
}

// Returns a function that sends a command of the DevTools protocol, and waits for its result.
function connect(chromium) {
  const waiting = [];
  let unread = "";
  chromium.stdio[4].setEncoding("utf8").on("data", text => {
    const messages = (unread + text).split("\0");
    unread = messages.pop();
    for (const message of messages.map(each => JSON.parse(each))) waiting[message.id]?.(message);
  });

  return async (method, params, sessionId) => {
    const { result, error } = await new Promise(resolve => {
      const id = waiting.push(resolve) - 1;
      chromium.stdio[3].write(JSON.stringify({ id, method, params, sessionId }) + "\0");
    });
    if (error) throw new Error(`${method}: ${error.message}`);
    return result;
  };
}

async function open(send, url) {
  const { targetId } = await send("Target.createTarget", { url: "about:blank" });
  const { sessionId } = await send("Target.attachToTarget", { targetId, flatten: true });
  const load = () => send("Page.navigate", { url }, sessionId);
  await load();

  // Calls a function in the page, where it sees only its arguments.
  async function run(code, ...args) {
    const expression = `(${code})(...${JSON.stringify(args)})`;
    const options = { expression, returnByValue: true, awaitPromise: true };
    const { result, exceptionDetails } = await send("Runtime.evaluate", options, sessionId);
    if (exceptionDetails) throw new Error(result.description);
    return result.value;
  }

  async function see(text) {
    for (let tries = 0; tries < 600; tries++) {
      if (await run(text => document.body?.innerText.includes(text), text)) return;
      await new Promise(resolve => setTimeout(resolve, 100));
    }
    throw new Error(`"${text}" never showed`);
  }

  async function click(label) {
    await see(label);
    await run(label => {
      [...document.querySelectorAll("button")].findLast(it => it.innerText === label).click();
    }, label);
  }

  const frames = count => run(async count => {
    while (count-- > 0) await new Promise(requestAnimationFrame);
  }, count);

  // Holds a key for two frames.
  async function press(key, code) {
    await send("Input.dispatchKeyEvent", { type: "keyDown", key, code }, sessionId);
    await frames(2);
    await send("Input.dispatchKeyEvent", { type: "keyUp", key, code }, sessionId);
  }

  const command = (method, params) => send(method, params, sessionId);

  async function becomePhone(width, height) {
    await command("Emulation.setDeviceMetricsOverride", { width, height, deviceScaleFactor: 1, mobile: true });
    await command("Emulation.setTouchEmulationEnabled", { enabled: true, maxTouchPoints: 5 });
  }

  // `type` is "Start", "Move" or "End", and each finger is [x, y] on the screen.
  function touch(type, ...fingers) {
    const touchPoints = fingers.map(([x, y], id) => ({ x, y, id }));
    return command("Input.dispatchTouchEvent", { type: `touch${type}`, touchPoints });
  }

  const crashGraphics = () => send("Browser.crashGpuProcess");

  return { load, run, see, click, frames, press, command, becomePhone, touch, crashGraphics };
}

export async function withPage(steps, moreFlags = []) {
  const server = createServer(serve).listen(0, "127.0.0.1");
  await once(server, "listening");
  const profile = mkdtempSync(join(tmpdir(), "dusk-"));

  // Chromium's sandbox can't be used by root, and the only page that it opens here is our own.
  const flags = ["--headless", "--no-sandbox", "--remote-debugging-pipe", `--user-data-dir=${profile}`];
  const chromium = spawn(process.env.CHROME_PATH ?? process.env.CHROME ?? "chromium", [...flags, ...moreFlags], {
    stdio: ["ignore", "ignore", "ignore", "pipe", "pipe"],
    timeout: 300_000,
  });
  const exited = once(chromium, "exit");
  try {
    await steps(await open(connect(chromium), `http://127.0.0.1:${server.address().port}/`));
  } finally {
    chromium.kill();
    await exited;
    server.close();
    await rm(profile, { recursive: true, force: true, maxRetries: 20 });
  }
}
