#!/usr/bin/env node
// Fills Chromium's storage so that the week fits and its paper doesn't, and checks that no paper is
// lost. A page test can't do that, since its storage refuses either every save or none.
import assert from "node:assert/strict";
import { setTimeout as sleep } from "node:timers/promises";
import { start } from "./chromium.mjs";

const openTab = start();
const nap = ".choice:enabled[aria-label='Take a nap']";

// The bell, or the lever if her favorite theory expects the bell.
async function thwart(tab) {
  await tab.waitFor(".choice:enabled");
  const favorite = await tab.text(".contest .theory-tag");
  const expectsBell = (await tab.text("#hint-bell")).includes(favorite);
  await tab.click(`.choice:nth-child(${expectsBell ? 2 : 1})`);
}

async function playUntilSundayNight(tab, choose) {
  for (let trial = 1; trial <= 28; trial++) {
    await choose(tab);
    await tab.click(".trial .onward");
    if (trial % 4 === 0 && trial < 28) await tab.click(".evening .onward");
  }
}

const first = await openTab();
await playUntilSundayNight(first, (tab) => tab.click(nap));
await first.evaluate(`{
  let size = 0;
  for (let step = 1 << 23; step >= 1; step >>= 1) {
    try {
      localStorage.filler = "x".repeat(size + step);
      size += step;
    } catch {}
  }
  localStorage.filler = "x".repeat(size - 20);
}`);
await first.click(".evening .onward");
await first.waitFor(".toast");
assert.match(await first.text(".toast"), /couldn't be saved/);
await first.evaluate(`localStorage.removeItem("filler")`);

const second = await openTab();
await second.waitFor(".collection");
await second.send("Page.close");

await first.click(".collection button");
await playUntilSundayNight(first, thwart);
await first.click(".evening .onward");
await first.click(".collection button");
assert.equal(await first.text(".toast"), undefined);
await first.send("Page.reload");
await sleep(1000);

await playUntilSundayNight(first, (tab) => tab.click(nap));
await first.click(".evening .onward");
await first.waitFor(".collection");
assert.equal(await first.text(".collection h2"), "2 of 8 papers published");
assert.match(await first.text(".collection ul"), /On Being Studied by a Rat.*Retracted/);

process.exit(0);
