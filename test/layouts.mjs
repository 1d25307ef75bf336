#!/usr/bin/env node
// Where one layout gives way to another. A page test takes a hidden part of an SVG to be in sight.
import assert from "node:assert/strict";
import { withTab } from "./helpers/chromium.mjs";

function describeLayout() {
  const [stage, book, strip] = [".stage", ".book", ".runners-up"]
    .map((selector) => document.querySelector(selector).getBoundingClientRect());
  return {
    book: book.top >= stage.bottom ? "below" : book.left >= stage.right ? "beside" : "overlapping",
    hasStrip: strip.height > 0,
  };
}

await withTab(async (tab) => {
  await tab.open();
  assert.deepEqual(await tab.texts(".runners-up"), ["Rivals: KING"]);
  for (const [width, height, book, hasStrip] of [
    [768, 1024, "below", true],
    [928, 800, "below", true],
    [929, 800, "beside", false],
    [1024, 768, "beside", false],
    [1280, 639, "beside", true],
    [1280, 640, "beside", false],
  ]) {
    await tab.resize(width, height);
    assert.deepEqual(await tab.run(describeLayout), { book, hasStrip }, `at ${width}×${height}`);
  }
});
