#!/usr/bin/env node
// Kills Chromium while the built site is being played, and checks that it comes back as it was.
// A page test can't do that, since its browser always gets to finish saving.
import assert from "node:assert/strict";
import { setTimeout as sleep } from "node:timers/promises";
import { crash, start } from "./chromium.mjs";

let tab = await start()();
const screen = () => tab.text("main");

async function playDays(count) {
  for (let day = 0; day < count; day++) {
    for (let trial = 0; trial < 4; trial++) {
      await tab.click(".choice:enabled");
      await tab.click(".trial .onward");
    }
    await tab.click(".evening .onward");
  }
}

async function expectToSurviveCrash() {
  await sleep(3000);
  const before = await screen();
  await crash();

  // What a crash took comes back a moment after the page opens.
  tab = await start()();
  for (let tries = 0; tries < 200 && (await screen()) !== before; tries++) await sleep(100);
  assert.equal(await screen(), before);
}

await playDays(2);
await expectToSurviveCrash();

await playDays(5);
await expectToSurviveCrash();

process.exit(0);
