// Drives the built site in a real Chromium, for what a page test can't do: crash it.
import { spawn } from "node:child_process";
import { mkdtempSync, readFileSync, rmSync } from "node:fs";
import { createServer } from "node:http";
import { tmpdir } from "node:os";
import { extname, join } from "node:path";
import { setTimeout as sleep } from "node:timers/promises";

const types = { ".html": "text/html", ".js": "text/javascript", ".css": "text/css" };

const server = createServer((request, response) => {
  const path = new URL(request.url, "http://127.0.0.1").pathname.replace(/\/$/, "/index.html");
  try {
    const body = readFileSync(join(process.env.SITE, path));
    response.writeHead(200, { "content-type": types[extname(path)] ?? "" }).end(body);
  } catch {
    response.writeHead(404).end();
  }
});
await new Promise(listening => server.listen(0, "127.0.0.1", listening));

// Each browser that a script starts has this profile, which is new at first.
const profile = mkdtempSync(join(tmpdir(), "cat-helps-write-"));
let child = null;

process.on("exit", () => {
  kill();
  rmSync(profile, { recursive: true, force: true, maxRetries: 10 });
});
setTimeout(() => { throw new Error("the script has hung") }, 240_000);

// Ends all of the browser's processes, with no chance to save anything.
export function kill() {
  if (child) process.kill(-child.pid, "SIGKILL");
  child = null;
}

export async function until(what, condition) {
  for (let tries = 0; tries < 600; tries++) {
    if (await condition()) return;
    await sleep(50);
  }
  throw new Error(`gave up waiting for ${what}`);
}

// Starts the browser, and opens the game in it. `prelude` runs in the page before the game does.
export async function openGame(prelude = "") {
  child = spawn(
    process.env.CHROME ?? process.env.CHROME_PATH ?? "chromium",
    ["--headless", "--no-sandbox", "--remote-debugging-pipe", `--user-data-dir=${profile}`],
    { detached: true, stdio: ["ignore", "ignore", "ignore", "pipe", "pipe"] },
  );
  const [requests, replies] = child.stdio.slice(3);
  for (const pipe of [requests, replies]) pipe.on("error", () => {});
  const waiting = [];
  let unread = "";
  replies.setEncoding("utf8").on("data", text => {
    const messages = (unread + text).split("\0");
    unread = messages.pop();
    for (const message of messages.map(JSON.parse)) waiting[message.id]?.(message);
  });

  async function send(method, params = {}, sessionId) {
    const reply = await new Promise(resolve => {
      const id = waiting.push(resolve) - 1;
      requests.write(JSON.stringify({ id, method, params, sessionId }) + "\0");
    });
    if (reply.error) throw new Error(`${method}: ${reply.error.message}`);
    return reply.result;
  }

  const { targetId } = await send("Target.createTarget", { url: "about:blank" });
  const { sessionId } = await send("Target.attachToTarget", { targetId, flatten: true });
  const tab = {
    browser: send,
    send: (method, params) => send(method, params, sessionId),
    async run(expression) {
      const reply = await tab.send("Runtime.evaluate", { expression, awaitPromise: true, returnByValue: true });
      if (reply.exceptionDetails) throw new Error(reply.result.description);
      return reply.result.value;
    },
    text: selector =>
      tab.run(`[...document.querySelectorAll("${selector}")].map(it => it.textContent).join("|")`),
    click: label =>
      tab.run(`[...document.querySelectorAll("button")].find(it => it.textContent == "${label}").click()`),

    // "/" stands for Enter.
    async type(keys) {
      for (const key of keys) {
        for (const type of ["keyDown", "keyUp"]) {
          await tab.send("Input.dispatchKeyEvent", { type, key: key == "/" ? "Enter" : key });
        }
      }
    },
  };

  await tab.send("Page.enable");
  await tab.send("Page.addScriptToEvaluateOnNewDocument", { source: prelude });
  await tab.send("Emulation.setDeviceMetricsOverride", { width: 1920, height: 1080, deviceScaleFactor: 1, mobile: false });
  await tab.send("Page.navigate", { url: `http://127.0.0.1:${server.address().port}/` });
  await until("the game", () => tab.run(`document.activeElement?.id == "desk"`));
  return tab;
}
