#!/usr/bin/env node
// A contrast theme forces the page's colors, and the marks have to come through that.
import assert from "node:assert/strict";
import { withTab } from "./support/chromium.mjs";

const replacing = [{ tick: 0, move: { replace_disk: 7 } }];
const tuesdayEvening = { moves: replacing, now: 207 };
const secondFailure = { moves: replacing, now: 278 };

// Runs in the page. Gives the key's words for each match, or "nothing" if it's like none of them.
function readByKey(selector) {
  const paint = mark => ["backgroundColor", "backgroundImage", "boxShadow"].map(it => getComputedStyle(mark)[it]).join();
  const key = [...document.querySelectorAll(".key :is(.piece, .tape)")];
  return [...document.querySelectorAll(selector)].map(mark =>
    key.filter(it => paint(it) === paint(mark)).map(it => it.parentNode.textContent).join(" or ") || "nothing");
}

async function theMapReadsByItsKey(tab, scheme) {
  await tab.setTheme(scheme, { isForced: true });
  await tab.resume(tuesdayEvening);
  const sound = "One failure from loss";
  assert.deepEqual(
    await tab.run(readByKey, "[aria-label^='Birch Bakery, stripe 3'] .piece"),
    [sound, sound, sound, "nothing", "Bad spot", "nothing", sound, "Not yet rebuilt"],
  );

  const copies = await tab.run(readByKey, ".map .tape");
  assert.deepEqual(["On tape", "Outdated copy"].map(words => copies.filter(it => it === words).length), [17, 11]);

  const [share, colors] = await tab.run(() => {
    const [bar, rebuild] = document.querySelectorAll(".shift-night .bar, .shift-night .job-rebuild");
    return [rebuild.offsetWidth / bar.offsetWidth, [bar, rebuild].map(it => getComputedStyle(it).backgroundColor)];
  });
  assert.equal(Math.round(share * 10), 3);
  assert.notEqual(colors[0], colors[1]);

  await tab.resume(secondFailure);
  const onDiskFour = await tab.run(readByKey, ".column > :nth-child(5):not(.piece-unused)");
  assert.deepEqual(new Set(onDiskFour), new Set(["On a dead disk"]));
}

await withTab(async tab => {
  for (const scheme of ["dark", "light"]) await theMapReadsByItsKey(tab, scheme);
});
