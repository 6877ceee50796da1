#!/usr/bin/env node
// Puts every line of speech in three bubbles at once, in windows of many sizes, and checks that each
// shows whole. A page test sees only the lines of the night that it plays.
import assert from "node:assert/strict";
import { readFileSync } from "node:fs";
import { withBrowser } from "./support/chromium.mjs";

// These are on both sides of each width where the hall's layout or the booth's changes.
const WIDTHS = [320, 390, 543, 703, 704, 844, 1023, 1024, 1100, 1215, 1216, 1280, 1920];
const HEIGHTS = [390, 680, 720, 1080];

const lines = ["memories", "dialogue"]
  .flatMap((name) => readFileSync(`site/src/story/${name}.stet`, "utf8").split("\n"))
  .filter((row) => /\|.*=>/.test(row))
  .flatMap((row) => [...row.matchAll(/"([^"]+)"/g)].map((match) => match[1]));
assert(lines.length >= 120, `only ${lines.length} lines were found in the story's tables`);

const room = readFileSync("site/src/views/room.stet", "utf8");
const roomConstant = (name) => JSON.parse(room.match(`const ${name} = (.+)`)[1]);

// The night's first talk takes the first window. These are how far across the others are.
const otherWindows = roomConstant("window_xs").slice(1)
  .map((x) => `${100 * x / roomConstant("picture_width")}%`);

// This runs in the page. It leaves the speech as little room as a night can.
function crowdTheHall(otherWindows) {
  const bubble = document.querySelector(".bubble");
  bubble.style.animation = "none";
  bubble.querySelector("b").textContent = "Winston, wistful";
  for (const x of otherWindows) {
    bubble.parentNode.appendChild(bubble.cloneNode(true)).style.setProperty("--x", x);
  }

  document.querySelector("[data-deck=next] h2").textContent = "Umbrella Weather";
  const notice = "10:30 pm Juno goes. A castle online won’t defend itself. ";
  document.querySelector(".news")?.append(notice.repeat(3));

  // Otherwise elementFromPoint would look through it.
  document.querySelector(".paused").style.pointerEvents = "auto";
}

// This runs in the page too. A bubble is whole if it's what is seen just inside each of its edges.
function findHiddenLine(lines) {
  const bubbles = [...document.querySelectorAll(".bubble")];
  return lines.find((line) => {
    for (const bubble of bubbles) bubble.lastChild.data = ` ${line}`;
    return bubbles.some((bubble) => {
      const { left, right, top, bottom } = bubble.getBoundingClientRect();
      const [x, y] = [(left + right) / 2, (top + bottom) / 2];
      return [[x, top + 1], [x, bottom - 1], [left + 1, y], [right - 1, y]]
        .some((point) => !bubble.contains(document.elementFromPoint(...point)));
    });
  });
}

async function checkSpeech(page) {
  for (const label of ["Start the night", "Pause", "Cue Neon Telephone"]) await page.click(label);
  for (let tenths = 1140; tenths < 1180; tenths++) await page.click("Speed up the next record");
  await page.click("Bring it in");
  await page.waitUntil(`document.querySelector(".bubble")`, "Mo and Geoff to talk");
  await page.click("Pause");
  await page.waitUntil(`document.querySelector(".paused")`, "the pause");
  await page.run(`(${crowdTheHall})(${JSON.stringify(otherWindows)})`);

  const faults = [];
  for (const isTouch of [true, false]) {
    await page.setTouch(isTouch);
    for (const width of WIDTHS) {
      for (const height of HEIGHTS) {
        await page.resize(width, height);
        await page.run("scrollTo(0, 0)");
        const line = await page.run(`(${findHiddenLine})(${JSON.stringify(lines)})`);
        if (line) faults.push(`${width} by ${height}, ${isTouch ? "touch" : "mouse"}: ${line}`);
      }
    }
  }

  assert(faults.length == 0, `some speech is cut off or covered:\n${faults.join("\n")}`);
}

await withBrowser(async (open) => {
  for (const path of ["/?evening=1", "/"]) await open("", checkSpeech, path);
});
