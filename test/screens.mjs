#!/usr/bin/env node
// What a play opens on, for phones of every size and the plays that are hardest to fit. That's over
// a thousand layouts, which a page test would be too slow to measure.
import assert from "node:assert/strict";
import { withTab } from "./helpers/chromium.mjs";

// Lengths from one to another, with the shortest that each step in the styles may apply to.
function lengths(from, to, steps) {
  const even = Array.from({ length: 4 }, (_, at) => Math.round(from + (to - from) * at / 3));
  const near = steps.flatMap((step) => [step, step + 1]);
  return [...new Set([...even, ...near])].filter((length) => from <= length && length <= to);
}

// The widths or heights at which some style begins or ends.
function stepsIn(dimension) {
  const rules = [...document.styleSheets].flatMap((sheet) => [...sheet.cssRules]);
  const tests = rules.flatMap((rule) => rule.media?.mediaText.match(/\([^()]*\)/g) ?? []);
  return tests.filter((test) => test.includes(dimension))
    .flatMap((test) => test.match(/[\d.]+(?=rem)/g) ?? []).map((rems) => Math.round(rems * 16));
}

// Says what's wrong with the screen as it is. `Phone.expect_the_whole_game` in site/src/layout.tests
// checks the same things after clicks and touches, so change the two together.
function inspect() {
  const boxes = (selector) => [...document.querySelectorAll(selector)].map((e) => e.getBoundingClientRect());
  const overlap = (a, b) => Math.min(a.right, b.right) - Math.max(a.left, b.left) > 0
    && Math.min(a.bottom, b.bottom) - Math.max(a.top, b.top) > 0;
  const within = (a, b) => a.left >= b.left && a.right <= b.right && a.top >= b.top && a.bottom <= b.bottom;

  const regions = {
    "header": "header > h1, header > button",
    ".stage": ".puppet, .bubble",
    ".book": "#play-title, .script p:first-child, .script p:first-child .instead",
    ".ledge": ".ledge",
    ".trays": ".key, .tray .tile",
  };
  const faults = [];
  for (const [region, parts] of Object.entries(regions)) {
    // The book may run on behind the keys, where it covers nothing.
    const others = boxes(Object.keys(regions).filter((it) => it !== region && it !== ".book").join());
    const frames = [new DOMRect(0, 0, innerWidth, innerHeight), ...boxes(region)];
    const isShown = (part) => frames.every((frame) => within(part, frame))
      && !others.some((other) => overlap(part, other));
    if (!boxes(parts).every(isShown)) faults.push(`hides some of ${region}`);
  }

  const buttons = boxes(regions[".trays"]);
  if (buttons.length !== 5 + 26 || buttons.some(({ width, height }) => Math.min(width, height) < 24)) {
    faults.push("has a key or a letter under 24 pixels");
  }
  if (buttons.some((one, at) => buttons.slice(0, at).some((other) => overlap(one, other)))) {
    faults.push("has keys or letters that overlap");
  }
  if (boxes(".stage")[0].height < 72) faults.push("has a stage under 72 pixels");
  if ([...document.querySelectorAll("html, .show, .book")].some((e) => e.scrollWidth > e.clientWidth)) {
    faults.push("scrolls sideways");
  }
  return faults;
}

const longTitle = "Goldilocks and the Three Very Sad Bears!";

// A numbered play or a script, then its title, and any letters that were left with Mouse.
const plays = [
  [1], [7], [41],
  [1, "", "GIRVZHJPSYANOUWXBCDLQ"],
  [1, "", "HJPSYANOUWXBC"],
  ["Thank you", longTitle],
  ["Anniversary celebration"],
  ["abcdefghijkl bcdefghijklm"],
  ["How much wood would a woodchuck chuck, Grandmother?"],
  ["Happy birthday to the best grandmother in the whole wide world!"],
  ["Happy birthday to you, my dear old friend, and may you have many more!", longTitle],
];

await withTab(async (tab) => {
  await tab.send("Emulation.setTouchEmulationEnabled", { enabled: true });
  await tab.open();
  const [widths, heights] = [await tab.run(stepsIn, "width"), await tab.run(stepsIn, "height")];
  const screens = [[568, 932, 320, 430], [320, 430, 568, 932]].flatMap(([w0, w1, h0, h1]) =>
    lengths(w0, w1, widths).flatMap((width) => lengths(h0, h1, heights).map((height) => [width, height])));

  const faults = [];
  for (const [play, title = "For Maya", moved = ""] of plays) {
    await tab.open();
    if (typeof play === "number") {
      await tab.run((current) => localStorage.setItem("progress", JSON.stringify({ current })), play);
      await tab.reload();
    } else {
      const link = Buffer.from(JSON.stringify({ title, scene: "hall", script: play })).toString("base64url");
      await tab.send("Page.navigate", { url: `${tab.site}/#${link}` });
      await tab.settle();
      assert.deepEqual(await tab.texts("#play-title"), [title]);
    }

    for (const letter of moved) for (const key of [letter, "1"]) await tab.press(key);
    if (moved) await tab.reload();

    for (const [width, height] of screens) {
      await tab.resize(width, height);
      for (const fault of await tab.run(inspect)) faults.push(`${width}×${height} ${fault}: ${play} ${moved}`);
    }
  }

  console.log(`${screens.length} screens`);
  assert(faults.length === 0, `${faults.length} faults:\n${faults.join("\n")}`);
});
