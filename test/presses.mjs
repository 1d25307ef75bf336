#!/usr/bin/env node
// Presses on the puppets and the keys, with animation on.
import assert from "node:assert/strict";
import { withTab } from "./helpers/chromium.mjs";

const puppets = ["mouse", "fox", "king", "owl", "frog"];

// With these styles, only what can be seen of a puppet is under the pointer.
const asDrawn = `
  .stage * { pointer-events: none !important }
  .stage .puppet * { pointer-events: visiblePainted !important }`;

// A grid of points on the stage, each with the puppet that a press there would reach.
function mapStage(styles) {
  const sheet = new CSSStyleSheet();
  sheet.replaceSync(styles);
  document.adoptedStyleSheets = [sheet];
  const { left, top, right, bottom } = document.querySelector(".stage").getBoundingClientRect();
  const points = [];
  for (let y = Math.ceil(top); y < bottom; y += 6) {
    for (let x = Math.ceil(left); x < right; x += 6) {
      const puppet = document.elementFromPoint(x, y).closest("[data-puppet]")?.dataset.puppet;
      points.push({ x, y, puppet });
    }
  }
  document.adoptedStyleSheets = [];
  return points;
}

// The highest, lowest, leftmost and rightmost of some points.
function extremes(points) {
  return ["y", "x"].flatMap((axis) => {
    const sorted = points.toSorted((one, other) => one[axis] - other[axis]);
    return [sorted[0], sorted.at(-1)].map(({ x, y }) => ({ x, y }));
  });
}

await withTab(async (tab) => {
  await tab.setAnimation(true);

  async function type(keys) {
    for (const key of keys.replaceAll(" ", "")) await tab.press(key);
  }

  // Each nod waits at its start. On a slow machine, it could otherwise be over before it's held.
  async function openWithNodsPaused() {
    await tab.open();
    await tab.run(() => {
      const style = document.createElement("style");
      style.textContent = ".nodding { animation-play-state: paused !important }";
      document.head.append(style);
    });
  }

  // Holds the latest nods this many milliseconds in.
  const holdNodsAt = (time) => tab.run((time) => {
    for (const nod of document.querySelector(".stage").getAnimations({ subtree: true })) {
      if (!nod.animationName.includes("nod")) continue;
      nod.pause();
      nod.currentTime = time;
    }
  }, time);

  // The SS of KISS is two quick clicks on King's crown.
  await openWithNodsPaused();
  await type("f2 h4");
  await tab.click("button", "Curtain up");
  await type("141 1242 111 4 2242 12");
  const crown = await tab.run(() => {
    const tip = new DOMPoint(400, 145).matrixTransform(document.querySelector(".stage").getScreenCTM());
    return { x: tip.x, y: tip.y + 12 };
  });
  await tab.clickAt(crown);
  await holdNodsAt(150);
  await tab.clickAt(crown);
  assert.deepEqual(await tab.texts(".bubble text"), ["KISS"]);
  await type("11 21 3425 141 1242 244 4411");
  assert.deepEqual(await tab.texts(".review h3"), ["A triumph! ★★★"]);

  const faults = [];
  await openWithNodsPaused();
  await tab.click("button", "Ad lib");
  const atRest = await tab.run(mapStage, asDrawn);

  // A press reaches the puppet who stands there, or else the one who's nodding there.
  await type("12345");
  for (const time of [30, 84, 150, 220, 280]) {
    await holdNodsAt(time);
    const [drawn, reached] = [await tab.run(mapStage, asDrawn), await tab.run(mapStage, "")];
    const astray = reached.filter(({ puppet }, at) => atRest[at].puppet
      ? puppet !== atRest[at].puppet
      : drawn[at].puppet && !puppet);
    if (astray.length > 0) faults.push(`${time} ms into a nod, ${astray.length} points miss their puppet`);

    for (const name of time === 84 ? puppets : []) {
      const top = (map) => map.find(({ puppet }) => puppet === name).y;
      assert(top(drawn) > top(atRest) + 12, `${name} doesn't nod`);
    }
  }

  // A press at any edge counts once, even if another tap comes while the button is down, as the
  // troupe's may.
  for (const [at, name] of puppets.entries()) {
    const key = await tab.run((name) => {
      const { left, top, right, bottom } = document.querySelector(`.of-${name} .key`).getBoundingClientRect();
      const [x, y] = [(left + right) / 2, (top + bottom) / 2];
      return [{ x, y: top + 1 }, { x, y: bottom - 1 }, { x: left + 1, y }, { x: right - 1, y }];
    }, name);
    for (const point of [...extremes(atRest.filter(({ puppet }) => puppet === name)), ...key]) {
      await tab.click("button", "Clear");
      await tab.clickAt(point);
      await holdNodsAt(150);
      await tab.clickAt(point, async () => {
        await type(`${at + 1}`);
        await holdNodsAt(84);
      });
      const taps = (await tab.texts(".ledge .tap")).join("");
      if (taps !== `${at + 1}`.repeat(3)) faults.push(`three presses of ${name} tapped "${taps}"`);
    }
  }

  assert.deepEqual(faults, []);
});
