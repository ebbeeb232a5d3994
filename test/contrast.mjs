#!/usr/bin/env node
// A contrast theme forces the page's colors, and the marks have to come through that.
import assert from "node:assert/strict";
import { withTab } from "./support/chromium.mjs";
import { readByKey } from "./support/key.mjs";
import { replaceDisk, slider, time } from "./support/weeks.mjs";

const diskFourFails = time("wednesday", 6, 20);
const tuesdayEvening = { moves: [replaceDisk(8)], now: time("tuesday", 18, 30) };
const secondFailure = { moves: [replaceDisk(8)], now: diskFourFails };

async function theMapReadsByItsKey(tab, scheme) {
  await tab.setTheme(scheme, { isForced: true });
  await tab.resume(tuesdayEvening);
  const sound = "One failure from loss";
  assert.deepEqual(
    await tab.run(readByKey, "[aria-label^='Birch Bakery, stripe 3'] .piece"),
    [sound, sound, sound, "nothing", "Bad spot", "nothing", sound, "Not yet rebuilt"],
  );

  const copies = await tab.run(readByKey, ".map .tape");
  assert.deepEqual(["On tape", "Outdated copy"].map(words => copies.filter(it => it === words).length), [17, 11]);

  const [share, colors] = await tab.run(() => {
    const [bar, rebuild] = document.querySelectorAll(".shift-night .bar, .shift-night .job-rebuild");
    return [rebuild.offsetWidth / bar.offsetWidth, [bar, rebuild].map(it => getComputedStyle(it).backgroundColor)];
  });
  assert.equal(Math.round(share * 10), 3);
  assert.notEqual(colors[0], colors[1]);

  await tab.resume(secondFailure);
  const onDiskFour = await tab.run(readByKey, ".column > :nth-child(5):not(.piece-unused)");
  assert.deepEqual(new Set(onDiskFour), new Set(["On a dead disk"]));
}

// Runs in the page. A mark is anything with no words that's painted, and any word that has a tone.
// Controls and empty cells take the theme's colors. Each mark comes with its name and its paint.
function marks() {
  const found = [];
  for (const [place, element] of [...document.querySelectorAll("main *")].entries()) {
    if (!element.checkVisibility() || element.closest("input, button.icon") || element.matches("td")) continue;
    const isInkOnly = element.matches(":is(dd, span):is(.warning, .danger):not(.badge)");
    const hasTone = isInkOnly || element.matches(".badge, .name, .protection");
    for (const part of ["", "::before", "::after"]) {
      const style = getComputedStyle(element, part);
      if (part ? style.content !== '""' : element.textContent && !hasTone) continue;
      const paint = isInkOnly ? [] : [style.backgroundColor, style.backgroundImage, style.boxShadow];
      if (hasTone) paint.push(style.color);
      if (element instanceof SVGGeometryElement && !element.closest("[aria-hidden]")) paint.push(style.fill, style.stroke);
      if (paint.join() === "rgba(0, 0, 0, 0),none,none") continue;
      found.push({ name: `${place} ${element.localName} "${element.getAttribute("class")}"${part}`, paint: paint.join(" ") });
    }
  }

  return found;
}

async function pictureOf(tab, selector) {
  const clip = await tab.run(wanted => {
    const { x, y, width, height } = document.querySelector(wanted).getBoundingClientRect();
    return { x: x + 8, y: y + 8, width: width - 16, height: height - 16, scale: 1 };
  }, selector);
  return (await tab.send("Page.captureScreenshot", { clip })).data;
}

const busyPlan = ["check", "backup"].map(job => slider("night", job, 2, diskFourFails));
const troubled = { moves: busyPlan, now: diskFourFails };
const lostFile = "[aria-label^='Payroll, stripe 1']";

// Each screen is a saved week, and the clicks that lead to it.
const screens = {
  "the briefing": [{}],
  "a rebuild, with a disk clicking": [tuesdayEvening],
  "two dead disks": [troubled],
  "every file": [troubled, "#listing [role=tab]:last-child"],
  "the inspector": [troubled, lostFile],
  "a post-mortem": [troubled, lostFile, "dialog .primary"],
  "a pull": [troubled, ".caddy"],
  "going back": [troubled, ".go-back"],
  "the help": [troubled, "[aria-label=Help]"],
  "the report": [{ scenario: "kind", now: time("friday", 17, 0) }, ".banner button"],
};

async function noMarkIsLost(tab, scheme, screen, [week, ...clicks]) {
  await tab.setTheme(scheme, { isForced: false });
  await tab.resume(week);
  for (const target of clicks) await tab.click(target);
  const [usual, usualRack] = [await tab.run(marks), await pictureOf(tab, ".rack")];
  assert.ok(usual.length > 900);

  await tab.setTheme(scheme, { isForced: true });
  const forced = new Map((await tab.run(marks)).map(mark => [mark.name, mark.paint]));
  const lost = usual.filter(mark => forced.get(mark.name) !== mark.paint).map(mark => mark.name.replace(/^\d+ /, ""));
  assert.deepEqual([...new Set(lost)], [], `${screen}, ${scheme}: these marks aren't as usual: ${[...new Set(lost)].join(", ")}`);

  if (await tab.run(() => document.querySelector("dialog") !== null)) return;
  assert.ok(await pictureOf(tab, ".rack") === usualRack, `${screen}, ${scheme}: the rack doesn't look as usual`);
  const outlined = await tab.run(() => [...document.querySelectorAll(".shift")].map(it => getComputedStyle(it).outlineStyle !== "none"));
  assert.deepEqual(outlined, week === troubled ? [false, true] : [true, false], "only the present shift has a ring");
}

await withTab(async tab => {
  for (const scheme of ["dark", "light"]) {
    for (const [screen, steps] of Object.entries(screens)) await noMarkIsLost(tab, scheme, screen, steps);
    await theMapReadsByItsKey(tab, scheme);
  }
});
