#!/usr/bin/env node
// Stalls the built page in Chromium, as a busy or sleeping machine would. The page tests can't do
// that, since their clock moves only while they wait.
import assert from "node:assert/strict";
import { withBrowser } from "./support/chromium.mjs";

// The first record has a bar, which is a minute of the night, about every two seconds.
const BAR_MS = 4 * 60_000 / 118;

const minute = `Number(document.querySelector("[role=timer]").textContent.slice(2, 4))`;

async function checkStall(page) {
  await page.click("Start the night");
  await page.waitUntil(`${minute} >= 1`, "the first bar");
  const stalled = await page.run(`{
    const end = performance.now() + ${4 * BAR_MS};
    while (performance.now() < end);
    ({ minute: ${minute}, end });
  }`);

  // Three more minutes take two whole bars at least, less a beat that wasn't drawn yet. A page that
  // rushed would be there at once, and a busy machine can only make it later.
  await page.waitUntil(`${minute} >= ${stalled.minute + 3}`, "the night to carry on");
  const taken = await page.run("performance.now()") - stalled.end;
  assert(taken > 1.5 * BAR_MS, `the night rushed through three minutes in ${taken} ms`);
}

await withBrowser((open) => open("", checkStall));
