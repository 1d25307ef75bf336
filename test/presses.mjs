#!/usr/bin/env node
// Presses on the puppets and the keys, with animation on.
import assert from "node:assert/strict";
import { withTab } from "./helpers/chromium.mjs";

await withTab(async (tab) => {
  await tab.setAnimation(true);

  async function type(keys) {
    for (const key of keys.replaceAll(" ", "")) await tab.press(key);
  }

  // Holds the latest nods this many milliseconds in, so that a slow machine sees what a quick one does.
  const holdNodsAt = (time) => tab.run((time) => {
    for (const nod of document.querySelector(".stage").getAnimations({ subtree: true })) {
      if (!nod.animationName.includes("nod")) continue;
      nod.pause();
      nod.currentTime = time;
    }
  }, time);

  // The SS of KISS is two quick clicks on King's crown.
  await tab.open();
  await type("f2 h4");
  await tab.click("button", "Curtain up");
  await type("141 1242 111 4 2242 12");
  const crown = await tab.run(() => {
    const tip = new DOMPoint(400, 145).matrixTransform(document.querySelector(".stage").getScreenCTM());
    return { x: tip.x, y: tip.y + 12 };
  });
  await tab.clickAt(crown);
  await holdNodsAt(150);
  await tab.clickAt(crown);
  assert.deepEqual(await tab.texts(".bubble text"), ["KISS"]);
  await type("11 21 3425 141 1242 244 4411");
  assert.deepEqual(await tab.texts(".review h3"), ["A triumph! ★★★"]);
});
