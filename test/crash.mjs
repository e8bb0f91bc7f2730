#!/usr/bin/env node
// Kills Chromium while the built site is being played, and checks that it comes back as it was.
// A page test can't do that, since its browser always gets to finish saving.
import assert from "node:assert/strict";
import { spawn } from "node:child_process";
import { once } from "node:events";
import fs from "node:fs";
import http from "node:http";
import os from "node:os";
import path from "node:path";
import { setTimeout as sleep } from "node:timers/promises";

const types = { ".html": "text/html", ".js": "text/javascript", ".css": "text/css" };
const server = http.createServer((request, response) => {
  const file = path.join(process.env.SITE, request.url === "/" ? "index.html" : request.url);
  if (!fs.existsSync(file)) return response.writeHead(404).end();
  response.setHeader("content-type", types[path.extname(file)] ?? "text/plain");
  response.end(fs.readFileSync(file));
});
await once(server.listen(0, "127.0.0.1"), "listening");
const url = `http://127.0.0.1:${server.address().port}/`;

const profile = fs.mkdtempSync(path.join(os.tmpdir(), "rat-crash-"));
let chromium;

function kill() {
  if (chromium?.pid) process.kill(-chromium.pid, "SIGKILL");
  chromium = undefined;
}

process.on("exit", () => {
  kill();
  fs.rmSync(profile, { recursive: true, force: true, maxRetries: 10 });
});
setTimeout(() => assert.fail("the browser stopped answering"), 240_000);

// Starts Chromium on the page, and returns a function that evaluates code in it.
async function open() {
  const program = process.env.CHROME ?? process.env.CHROME_PATH ?? "chromium";
  const flags = ["--headless", "--disable-background-networking", "--remote-debugging-pipe"];
  // Chromium has no sandbox for root.
  if (process.getuid() === 0) flags.push("--no-sandbox");
  chromium = spawn(program, [...flags, `--user-data-dir=${profile}`], {
    stdio: ["ignore", "ignore", "ignore", "pipe", "pipe"],
    detached: true,
  });

  const [requests, replies] = chromium.stdio.slice(3);
  const waiting = [];
  let partial = "";
  replies.setEncoding("utf8").on("data", (text) => {
    const messages = (partial + text).split("\0");
    partial = messages.pop();
    for (const { id, result } of messages.map((json) => JSON.parse(json))) waiting[id]?.(result);
  });
  const send = (method, params, sessionId) =>
    new Promise((resolve) => {
      const id = waiting.push(resolve) - 1;
      requests.write(JSON.stringify({ id, method, params, sessionId }) + "\0");
    });

  const { targetId } = await send("Target.createTarget", { url });
  const { sessionId } = await send("Target.attachToTarget", { targetId, flatten: true });
  return async (expression) =>
    (await send("Runtime.evaluate", { expression }, sessionId))?.result.value;
}

let evaluate = await open();
const screen = () => evaluate(`document.querySelector("main")?.textContent`);

async function click(selector) {
  while (!(await evaluate(`document.querySelector("${selector}") !== null`))) await sleep(20);
  await evaluate(`document.querySelector("${selector}").click()`);
  await sleep(50);
}

async function playDays(count) {
  for (let day = 0; day < count; day++) {
    for (let trial = 0; trial < 4; trial++) {
      await click(".choice:enabled");
      await click(".trial .onward");
    }
    await click(".evening .onward");
  }
}

async function expectToSurviveCrash() {
  await sleep(3000);
  const before = await screen();
  const closed = once(chromium, "close");
  kill();
  await closed;

  // What a crash took comes back a moment after the page opens.
  evaluate = await open();
  for (let tries = 0; tries < 200 && (await screen()) !== before; tries++) await sleep(100);
  assert.equal(await screen(), before);
}

await playDays(2);
await expectToSurviveCrash();

await playDays(5);
await expectToSurviveCrash();

process.exit(0);
