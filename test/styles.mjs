#!/usr/bin/env node
// What the style sheets have to agree on, in the usual themes. A page test can't read a style.
import assert from "node:assert/strict";
import { withTab } from "./support/chromium.mjs";
import { readByKey } from "./support/key.mjs";
import { replaceDisk, time } from "./support/weeks.mjs";

// Runs in the page. Gives each stripe's number on the map, and what its caption says of its last read.
async function stripes() {
  const found = [];
  for (const column of document.querySelectorAll(".column")) {
    column.dispatchEvent(new PointerEvent("pointerenter"));
    await new Promise(requestAnimationFrame);
    const lastRead = document.querySelector(".explanation").textContent.match(/last read on (\w+) (\d+):(\d+)/);
    found.push({ canLose: Number(column.querySelector(".protection").textContent), lastRead: lastRead?.slice(1) });
  }

  return found;
}

async function soundPiecesHaveTheKeysColors(tab) {
  const now = time("tuesday", 18, 30);
  await tab.resume({ moves: [replaceDisk(8)], now });
  const seen = new Set();
  for (const [at, { canLose, lastRead }] of (await tab.run(stripes)).entries()) {
    const [day, hour, minute] = lastRead ?? [];
    const minutesAgo = lastRead ? 10 * (now - time({ Mon: "monday", Tue: "tuesday" }[day], +hour, +minute)) : Infinity;
    if (!(canLose >= 1) || minutesAgo < 20) continue;
    const words = minutesAgo < 24 * 60 ? "Read in the last day" : "Not read lately";
    assert.deepEqual(new Set(await tab.run(readByKey, `[data-stripe='${at}'] .piece-sound`)), new Set([words]), `stripe ${at}`);
    seen.add(words);
  }

  assert.equal(seen.size, 2);
}

async function theLogsBadNewsIsBold(tab) {
  await tab.resume({ moves: [replaceDisk(4)] });
  const lines = await tab.run(() => [...document.querySelectorAll(".log .what")]
    .map(line => [line.textContent, getComputedStyle(line).fontWeight >= 600]));
  assert.deepEqual(lines.slice(2), [
    ["Payroll is lost for good.", true],
    ["Returns 2019 is unreadable, but the tape can restore it.", false],
    ["You put a blank disk in bay 4, and ordered another.", false],
    ["Disk 8 has failed.", true],
  ]);
}

// The help is long enough to scroll here, and all of the sticky footers share its rule.
async function aStickyFooterReachesTheDialogsEdge(tab) {
  await tab.send("Emulation.setDeviceMetricsOverride", { width: 390, height: 600, deviceScaleFactor: 1, mobile: false });
  await tab.resume({ moves: [replaceDisk(8)] });
  await tab.click("[aria-label=Help]");
  const gap = await tab.run(() => {
    const [dialog, footer] = document.querySelectorAll("dialog, dialog footer");
    const inside = dialog.getBoundingClientRect().top + dialog.clientTop + dialog.clientHeight;
    return inside - footer.getBoundingClientRect().bottom;
  });
  assert.ok(Math.abs(gap) < 1, `the footer is ${gap} pixels from the edge`);
}

await withTab(async tab => {
  for (const scheme of ["dark", "light"]) {
    await tab.setTheme(scheme, { isForced: false });
    await soundPiecesHaveTheKeysColors(tab);
    await theLogsBadNewsIsBold(tab);
  }

  await aStickyFooterReachesTheDialogsEdge(tab);
});
