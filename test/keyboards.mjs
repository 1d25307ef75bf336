#!/usr/bin/env node
// The five keys on other keyboards. A page test has only an American one, with no number pad.
import assert from "node:assert/strict";
import { alt, ctrl, meta, shift, withTab } from "./helpers/chromium.mjs";

const french = `&é"'(`;

// What five keys type, where they are, what's held, and which puppets they should tap.
const rows = [
  [french, "Digit", 0, "12345"],
  ["+ěščř", "Digit", 0, "12345"], // Czech
  ["75319", "Digit", 0, "12345"], // Without Shift, the position outranks the digit.
  ["%7531", "Digit", shift, "531"], // Programmer Dvorak
  ["12345", "Digit", 0, "12345"],
  ["12345", "Digit", shift, "12345"],
  ["!@#$%", "Digit", shift, ""],
  ["12345", "Numpad", 0, "12345"],
  [["End", "ArrowDown", "PageDown", "ArrowLeft", "Clear"], "Numpad", 0, ""],
];

await withTab(async (tab) => {
  const taps = async () => (await tab.texts(".ledge .tap")).join("");

  async function pressRow(typed, numbers, place = "Digit", held = 0) {
    for (const number of numbers) await tab.press(typed[number - 1], place + number, held);
  }

  async function beginAdLib() {
    await tab.open();
    await tab.click("button", "Ad lib");
    await tab.click("h1");
  }

  for (const [typed, held] of [[french, 0], ["12345", shift]]) {
    await tab.open();
    await tab.click("button", "Curtain up");
    await pressRow(typed, "131", "Digit", held);
    assert.deepEqual(await tab.texts(".bubble text"), ["THE"]);
    await pressRow(typed, "1242", "Digit", held);
    await pressRow(typed, "1", "Digit", held | ctrl);
    assert.deepEqual(await tab.texts(".bubble text, .tapped"), ["FROG", "instead of KING"]);
  }

  for (const [typed, place, held, tapped] of rows) {
    await beginAdLib();
    for (const other of [0, ctrl, alt, meta, ctrl | alt]) {
      await pressRow(typed, "12345", place, held | other);
      assert.equal(await taps(), tapped, `${typed} on ${place} keys, holding ${held | other}`);
    }
  }

  // A key that's held down taps once, and the row's other keys not at all.
  await beginAdLib();
  for (const autoRepeat of [false, true]) {
    await tab.send("Input.dispatchKeyEvent", { type: "keyDown", key: "é", code: "Digit2", autoRepeat });
  }
  await tab.press("-", "Digit6");
  await tab.press("à", "Digit0");
  assert.equal(await taps(), "2");

  // AltGr is an Alt too. The protocol can't hold it, so the page makes this event.
  await tab.run(() => document.querySelector(".key").dispatchEvent(
    new KeyboardEvent("keydown", { key: "#", code: "Digit3", modifierAltGraph: true, bubbles: true }),
  ));
  await tab.settle();
  assert.equal(await taps(), "2");

  // In a rehearsal the key takes the held letter, even if it types a letter itself.
  await tab.open();
  await tab.press("f", "KeyF");
  await pressRow(french, "2");
  await tab.press("h", "KeyH");
  await pressRow("abcde", "4");
  assert.deepEqual(await tab.texts(".tally b"), ["13 of 13", "2 letters"]);
});
