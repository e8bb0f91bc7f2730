// Serves the built site, and drives it in Chromium, for the scripts beside this file.
import assert from "node:assert/strict";
import { spawn } from "node:child_process";
import { once } from "node:events";
import fs from "node:fs";
import http from "node:http";
import os from "node:os";
import path from "node:path";
import { setTimeout as sleep } from "node:timers/promises";

const types = { ".html": "text/html", ".js": "text/javascript", ".css": "text/css" };
const server = http.createServer((request, response) => {
  const file = path.join(process.env.SITE, request.url === "/" ? "index.html" : request.url);
  if (!fs.existsSync(file)) return response.writeHead(404).end();
  response.setHeader("content-type", types[path.extname(file)] ?? "text/plain");
  response.end(fs.readFileSync(file));
});
await once(server.listen(0, "127.0.0.1"), "listening");
const url = `http://127.0.0.1:${server.address().port}/`;

const profile = fs.mkdtempSync(path.join(os.tmpdir(), "rat-"));
let chromium;

function kill() {
  if (chromium?.pid) process.kill(-chromium.pid, "SIGKILL");
  chromium = undefined;
}

process.on("exit", () => {
  kill();
  fs.rmSync(profile, { recursive: true, force: true, maxRetries: 10 });
});
setTimeout(() => assert.fail("the browser stopped answering"), 240_000);

export async function crash() {
  const closed = once(chromium, "close");
  kill();
  await closed;
}

// Starts Chromium, and returns a function that opens the page in a new tab.
export function start() {
  const program = process.env.CHROME ?? process.env.CHROME_PATH ?? "chromium";
  const flags = ["--headless", "--disable-background-networking", "--remote-debugging-pipe"];
  // Chromium has no sandbox for root.
  if (process.getuid() === 0) flags.push("--no-sandbox");
  chromium = spawn(program, [...flags, `--user-data-dir=${profile}`], {
    stdio: ["ignore", "ignore", "ignore", "pipe", "pipe"],
    detached: true,
  });

  const [requests, replies] = chromium.stdio.slice(3);
  const waiting = [];
  let partial = "";
  replies.setEncoding("utf8").on("data", (text) => {
    const messages = (partial + text).split("\0");
    partial = messages.pop();
    for (const { id, result } of messages.map((json) => JSON.parse(json))) waiting[id]?.(result);
  });
  const send = (method, params, sessionId) =>
    new Promise((resolve) => {
      const id = waiting.push(resolve) - 1;
      requests.write(JSON.stringify({ id, method, params, sessionId }) + "\0");
    });

  return async () => {
    const { targetId } = await send("Target.createTarget", { url });
    const { sessionId } = await send("Target.attachToTarget", { targetId, flatten: true });
    return new Tab((method, params) => send(method, params, sessionId));
  };
}

class Tab {
  constructor(send) {
    this.send = send;
  }

  async evaluate(expression) {
    return (await this.send("Runtime.evaluate", { expression }))?.result.value;
  }

  text(selector) {
    return this.evaluate(`document.querySelector("${selector}")?.textContent`);
  }

  async waitFor(selector) {
    while ((await this.text(selector)) === undefined) await sleep(20);
  }

  async click(selector) {
    await this.waitFor(selector);
    await this.evaluate(`document.querySelector("${selector}").click()`);
    await sleep(50);
  }
}
