// The built page on an emulated phone, driven through Chromium's DevTools protocol. The page gets
// frames only when it's told to, so a slow machine plays the same game.
import { spawn, spawnSync } from "node:child_process";
import { once } from "node:events";
import { mkdtempSync, readFileSync, rmSync } from "node:fs";
import { createServer } from "node:http";
import { tmpdir } from "node:os";
import { extname, join } from "node:path";
import { setTimeout as sleep } from "node:timers/promises";

const types = {
  ".html": "text/html",
  ".css": "text/css",
  ".js": "text/javascript",
  ".svg": "image/svg+xml",
  ".wasm": "application/wasm",
};

async function serve(site) {
  const server = createServer((request, response) => {
    const path = new URL(request.url, "http://site").pathname.replace(/\/$/, "/index.html");
    try {
      const body = readFileSync(join(site, path));
      response.writeHead(200, { "content-type": types[extname(path)] ?? "text/plain" }).end(body);
    } catch {
      response.writeHead(404).end();
    }
  });
  await once(server.listen(0, "127.0.0.1"), "listening");
  return server.unref();
}

function launch(profile) {
  const names = ["chrome-headless-shell", "chromium", "chromium-browser", "google-chrome"];
  const program = process.env.CHROME || process.env.CHROME_PATH
    || names.find(name => spawnSync(name, ["--version"]).status === 0);
  const flags = ["--headless", "--remote-debugging-pipe", `--user-data-dir=${profile}`];

  // Chromium won't start its sandbox for root.
  if (process.getuid() === 0) flags.push("--no-sandbox");
  const stdio = ["ignore", "ignore", "ignore", "pipe", "pipe"];

  // The timeout ends a test that's waiting for something that never comes.
  return spawn(program, flags, { stdio, timeout: 180_000 });
}

// Returns a function that sends a command, and waits for its result.
function connect(chromium) {
  const waiting = new Map();
  let sent = 0, unread = "";
  chromium.stdio[4].setEncoding("utf8").on("data", text => {
    const messages = (unread + text).split("\0");
    unread = messages.pop();
    for (const message of messages) {
      const reply = JSON.parse(message);
      waiting.get(reply.id)?.(reply);
    }
  });
  return (method, params, sessionId) => new Promise((resolve, reject) => {
    waiting.set(++sent, ({ error, result }) => error ? reject(error) : resolve(result));
    chromium.stdio[3].write(JSON.stringify({ id: sent, method, params, sessionId }) + "\0");
  });
}

// This runs in the page, before the game does.
function takeOverFrames() {
  let callbacks = [], now = 0;
  localStorage.clear();
  window.requestAnimationFrame = callback => callbacks.push(callback);
  window.playFrames = async count => {
    for (let frame = 0; frame < count; frame++) {
      now += 100;
      for (const callback of callbacks.splice(0)) callback(now);
      await new Promise(resolve => setTimeout(resolve));
    }
  };
}

function phoneOf(send, address) {
  const phone = {
    send,

    // Calls a function in the page.
    async run(code, ...values) {
      const expression = `(${code})(...${JSON.stringify(values)})`;
      const { result, exceptionDetails } =
        await send("Runtime.evaluate", { expression, awaitPromise: true, returnByValue: true });
      if (exceptionDetails) throw Error(result.description);
      return result.value;
    },

    play: seconds => phone.run(count => playFrames(count), Math.round(seconds * 10)),

    text: selector => phone.run(
      selector => [...document.querySelectorAll(selector)].map(it => it.textContent).join(" "),
      selector,
    ),

    async open(width, height) {
      const screen = { width, height, deviceScaleFactor: 2, mobile: true };
      await send("Emulation.setDeviceMetricsOverride", screen);
      await send("Page.navigate", { url: address });
      while (!await phone.text(".welcome").catch(() => "")) await sleep(20);
    },

    // Presses the button whose text starts this way, without touching the screen.
    async press(label) {
      await phone.run(label => [...document.querySelectorAll("button")]
        .find(button => button.textContent.trim().startsWith(label)).click(), label);
      await phone.play(0.3);
    },

    // Taps a point of the window with a fingertip of this radius.
    async tap({ x, y }, radius) {
      const touchPoints = [{ x, y, radiusX: radius, radiusY: radius }];
      await send("Input.dispatchTouchEvent", { type: "touchStart", touchPoints });
      await send("Input.dispatchTouchEvent", { type: "touchEnd", touchPoints: [] });
      await phone.play(0.1);
    },
  };
  return phone;
}

export async function withPhone(steps) {
  const server = await serve(process.env.SITE);
  const profile = mkdtempSync(join(tmpdir(), "phone-"));
  const chromium = launch(profile);
  const command = connect(chromium);
  try {
    const { targetId } = await command("Target.createTarget", { url: "about:blank" });
    const { sessionId } = await command("Target.attachToTarget", { targetId, flatten: true });
    const send = (method, params) => command(method, params, sessionId);
    await send("Page.enable");
    await send("Page.addScriptToEvaluateOnNewDocument", { source: `(${takeOverFrames})()` });
    await send("Emulation.setTouchEmulationEnabled", { enabled: true });
    await steps(phoneOf(send, `http://127.0.0.1:${server.address().port}/?seed=1`));
  } finally {
    command("Browser.close");
    await once(chromium, "exit");
    server.close();
    rmSync(profile, { recursive: true, force: true, maxRetries: 5 });
  }
}
