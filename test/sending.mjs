#!/usr/bin/env node
// Staging and sending on the built site. A page test has no real clock, and its clipboard never
// refuses.
import assert from "node:assert/strict";
import { readFile } from "node:fs/promises";
import { withTab } from "./helpers/chromium.mjs";

const list = (await readFile(new URL("../site/src/rules/words.txt", import.meta.url), "utf8"))
  .split(/\s+/);
const lowest = (length, count) => list.filter((word) => word.length === length).slice(-count).join(" ");

const bears = `Three bears went out for a long walk.
A girl came in and ate the soup.
She sat on a chair and it broke.
She went up to bed and fell asleep.
Then the bears came home.
“Who is that in my bed?”
Goldilocks woke up and ran far, far away,
and she did not come back for her hat.`;

const title = "Goldilocks and the Three Very Sad Bears!";
const unsayable = "The troupe couldn’t find a way to say all of this";

// The lowest words have the most rivals, and a script with no answer uses up the whole search.
const scripts = [
  ["no so do go ho", unsayable],
  [`no so do go ho ${lowest(5, 3)}`, unsayable],
  ...[3, 4, 5, 6].map((length) => [`no so do go ho ${lowest(length, 55)}`, unsayable]),
  [`it's we're don't you're ${lowest(4, 56)}`, unsayable],
  [`Grandmother's rock'n'roll won't can't I'm you’re ${lowest(7, 54)}`, title],
  [lowest(6, 60).replace(/\b\w/g, "$&'"), title],
  [`it's its ${lowest(4, 58).replace(/\b\w/g, "$&'")}`, unsayable],
  [lowest(6, 60), title],
  [lowest(5, 1), title],
  ["abcdefghijkl bcdefghijklm", title],
  [bears, title],
];

await withTab(async (tab) => {
  async function fill(selector, text) {
    await tab.click(selector);
    await tab.send("Input.insertText", { text });
  }

  for (const [script, answer] of scripts) {
    await tab.open();
    await tab.click("button", "Playbill");
    await tab.click("button", "Write a play");
    await fill("dialog input", title);
    await fill("textarea", script);

    // This is the page's own processor time, so that a busy machine doesn't count against it.
    const seconds = async () => (await tab.send("Performance.getMetrics")).metrics
      .find(({ name }) => name === "ThreadTime").value;
    await tab.send("Performance.enable");
    const start = await seconds();
    await tab.click("button", "Stage it");
    assert.equal((await tab.texts(".refusal b, #play-title"))[0], answer);
    const taken = await seconds() - start;
    console.log(`${taken.toFixed(2)} s: ${script.slice(0, 30)}`);
    assert(taken < 2, `staging took ${taken} seconds`);
  }

  const puzzle = () => tab.texts("#play-title, .script p, .tally, .tiles");
  const sent = await puzzle();

  await tab.run(() => {
    navigator.clipboard.writeText = () => Promise.reject(new DOMException("", "NotAllowedError"));
    document.execCommand = () => false;
  });
  await tab.click("button", "Playbill");
  await tab.click("button", "Copy link");
  const link = await tab.run(() => {
    const { value, selectionStart, selectionEnd } = document.querySelector(".uncopied input:focus");
    return value.slice(selectionStart, selectionEnd);
  });

  // Pasting a link over the open page changes only its fragment, and loads nothing.
  await tab.open();
  await tab.send("Page.navigate", { url: link });
  await tab.settle();
  assert.deepEqual(await puzzle(), sent);
  assert.equal(await tab.run(() => location.hash), "");
});
