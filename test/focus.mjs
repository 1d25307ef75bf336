#!/usr/bin/env node
// The marks that show where the focus is, judged by the screen's pixels.
import assert from "node:assert/strict";
import { shift, withTab } from "./helpers/chromium.mjs";

const noText = "* { color: transparent !important; text-decoration: none !important }";

// Neither a tooltip nor a dialog that's fading in is part of a mark.
const still = `
  [role=tooltip] { opacity: 0 !important }
  *, ::backdrop { transition: none !important; animation: none !important }`;

async function photograph(tab, clip, styles = "") {
  await tab.run((styles) => {
    const sheet = new CSSStyleSheet();
    sheet.replaceSync(styles);
    document.adoptedStyleSheets = [sheet];
  }, still + styles);
  return (await tab.send("Page.captureScreenshot", { clip, optimizeForSpeed: true })).data;
}

// The mark is whatever changes when the focus goes, and the text is whatever `noText` changes.
async function measureMark(tab) {
  const { name, clip } = await tab.run(() => {
    const focused = (window.focused = document.activeElement);
    const box = focused.getBoundingClientRect();
    const [x, y] = [box.x, box.y].map((edge) => Math.max(0, Math.floor(edge) - 16));
    const width = Math.min(innerWidth, Math.ceil(box.right) + 16) - x;
    const height = Math.min(innerHeight, Math.ceil(box.bottom) + 16) - y;
    const name = focused.ariaLabel ?? focused.textContent.slice(0, 20);
    return { name, clip: { x: x + scrollX, y: y + scrollY, width, height, scale: 1 } };
  });

  const marked = await photograph(tab, clip);
  await tab.run(() => window.focused.blur());
  const pictures = [marked, await photograph(tab, clip, noText), await photograph(tab, clip)];
  await tab.run(() => window.focused.focus({ preventScroll: true }));

  return tab.run(async (name, { width, height }, pictures) => {
    const [marked, blank, plain] = await Promise.all(pictures.map(async (picture) => {
      const bytes = Uint8Array.from(atob(picture), (byte) => byte.charCodeAt(0));
      const canvas = new OffscreenCanvas(width, height).getContext("2d");
      canvas.drawImage(await createImageBitmap(new Blob([bytes])), 0, 0);
      return canvas.getImageData(0, 0, width, height).data;
    }));
    const differs = (other, at) =>
      [0, 1, 2].some((color) => Math.abs(other[4 * at + color] - plain[4 * at + color]) > 40);
    const mark = [...Array(width * height).keys()].filter((at) => differs(marked, at));
    return {
      name,
      pixels: mark.length,
      width: new Set(mark.map((at) => at % width)).size,
      onText: mark.filter((at) => differs(blank, at)).length,
    };
  }, name, clip, pictures);
}

await withTab(async (tab) => {
  const faults = [];

  async function expectNoBox(when) {
    const { width } = await measureMark(tab);
    if (width > 200) faults.push(`${when}: the mark is ${width} pixels wide`);
  }

  async function expectClearMark(when) {
    const { name, pixels, onText } = await measureMark(tab);
    if (pixels < 60) faults.push(`${when}: "${name}" has no mark`);
    if (onText > 0) faults.push(`${when}: the mark of "${name}" crosses text`);
  }

  await tab.open();
  await tab.click("button", "Curtain up");
  await tab.press("1", "Digit1");
  await tab.press("3", "Digit3");
  await expectNoBox("tapping after Curtain up");
  await tab.press("Tab", "Tab", shift);
  assert.deepEqual(await tab.texts(":focus"), ["Perform"]);
  await expectClearMark("back on the tabs");

  // These leave the focus on a whole part of the book, and a key then makes its mark show.
  for (const selector of [".tally", ".rivals li"]) {
    await tab.open();
    await tab.click(selector);
    await tab.press("1", "Digit1");
    await expectNoBox(`tapping after a click on ${selector}`);
  }

  async function tabAsFarAs(last, when) {
    for (let stops = 0; (await tab.texts(`${last}:focus`)).length === 0; stops++) {
      assert(stops < 100, `${when}: Tab never reaches ${last}`);
      await tab.press("Tab");
      await expectClearMark(when);
    }
  }

  for (const size of [[1280, 800], [844, 390], [375, 600]]) {
    await tab.open(...size);
    await tabAsFarAs(".tray.of-fox .key", `a rehearsal at ${size}`);
    for (const mode of ["Perform", "Ad lib"]) {
      await tab.click("[role=tab]", mode);
      for (const digit of "131") await tab.press(digit, `Digit${digit}`);
      await expectClearMark(`${mode} at ${size}`);
      await tabAsFarAs(".key", `${mode} at ${size}`);
    }

    await tab.click("button", "Playbill");
    await tabAsFarAs("dialog .ghost", `the playbill at ${size}`);
    await tab.click("button", "Write a play");
    await tabAsFarAs("dialog .ghost", `the form at ${size}`);
  }

  assert.deepEqual(faults, []);
});
