#!/usr/bin/env node
// Looks at the page's pixels with forced colors, as in a high-contrast theme.
import assert from "node:assert/strict";
import { withPage } from "./support/browser.mjs";

// This runs in the page. Frames only come when they're waited for, so a voyage takes seconds.
function prepare() {
  let now = 0, last = 0;
  const due = new Map();
  window.requestAnimationFrame = callback => (due.set(++last, callback), last);
  window.cancelAnimationFrame = id => due.delete(id);

  window.waitFor = async find => {
    for (let frame = 0; frame < 2000; frame++) {
      const found = find();
      if (found) return found;
      const callbacks = [...due.values()];
      due.clear();
      now += 75;
      for (const callback of callbacks) callback(now);
      await new Promise(resolve => setTimeout(resolve));
    }
    throw new Error(`${find} never came true. The page shows: ${document.body.innerText}`);
  };

  window.press = async label => {
    const buttons = () => [...document.querySelectorAll("button")];
    (await waitFor(() => buttons().find(button => button.innerText === label))).click();
  };
}

// This runs in the page. The answers are those of a sharp eye with a lead of 60, in any sea.
async function standWatch() {
  const sides = { leftward: [..."RRLRLLRL"], rightward: [..."LLRRRLRL"] };
  await press("Take the watch");
  for (let spark = 0; spark < 16; spark++) {
    await waitFor(() => document.querySelector(".asking"));
    const heading = document.querySelector("#seascape").ariaLabel.split(" ").pop();
    await press(sides[heading].shift() === "L" ? "Left" : "Right");
    await waitFor(() => !document.querySelector(".asking"));
  }
}

// This runs in the page. It compares pictures of a mark's place, without the mark and with it.
async function describe(without, withMark) {
  const read = async png => {
    const image = await createImageBitmap(new Blob([Uint8Array.from(atob(png), c => c.charCodeAt())]));
    const pen = new OffscreenCanvas(image.width, image.height).getContext("2d");
    pen.drawImage(image, 0, 0);
    return pen.getImageData(0, 0, image.width, image.height);
  };
  const [before, after] = [await read(without), await read(withMark)];

  // Whether the mark stands out, at each pixel down its middle.
  const column = Array.from({ length: after.height }, (_, y) => {
    const at = 4 * (y * after.width + (after.width >> 1));
    return [0, 1, 2].some(part => Math.abs(after.data[at + part] - before.data[at + part]) > 128);
  });
  const strokes = column.filter((isInked, y) => isInked && !column[y - 1]).length;
  return ["blank", "solid", "hollow"][strokes] ?? "dashed";
}

// How each match looks by itself, with none of its neighbors over or under it.
async function looksOf({ send, run }, selector) {
  const count = await run(selector => document.querySelectorAll(selector).length, selector);
  const looks = [];
  for (let index = 0; index < count; index++) {
    const picture = async isShown => {
      const clip = await run((selector, index, isShown) => {
        const mark = document.querySelectorAll(selector)[index];
        for (const other of mark.parentNode.children) other.style.visibility = "hidden";
        if (isShown) mark.style.visibility = "";
        mark.scrollIntoView({ block: "nearest", behavior: "instant" });
        const { x, y, width, height } = mark.getBoundingClientRect();
        return { x: x + scrollX, y: y + scrollY, width, height, scale: 1 };
      }, selector, index, isShown);
      return (await send("Page.captureScreenshot", { clip })).data;
    };
    looks.push(await run(describe, await picture(false), await picture(true)));
  }
  return looks;
}

async function inEachTheme({ send, run }, check) {
  for (const theme of ["dark", "light"]) {
    console.log(`With ${theme} forced colors`);
    await send("Emulation.setEmulatedMedia", {
      features: [{ name: "forced-colors", value: "active" }, { name: "prefers-color-scheme", value: theme }],
    });
    await run(() => document.getAnimations().forEach(animation => animation.finish()));
    await check();
  }
}

await withPage(prepare, async page => {
  const { send, run } = page;
  await send("Emulation.setDeviceMetricsOverride", { width: 400, height: 520, deviceScaleFactor: 1, mobile: false });
  for (const label of ["Come aboard", "Skip practice"]) await run(label => press(label), label);
  for (let sea = 0; sea < 3; sea++) await run(standWatch);
  await run(() => press("Skip to your reading"));
  const headline = await run(async () => (await waitFor(() => document.querySelector(".report h2"))).innerText);
  assert.equal(headline, "Your eye runs 56 ms ahead of the world");

  // Each count is of the three strips, and then of the key.
  await inEachTheme(page, async () => {
    for (const [selector, count, look] of [
      [".chart .dot.ahead", 24 + 1, "solid"],
      [".chart .dot:not(.ahead)", 24 + 1, "hollow"],
      [".chart .level", 3 + 1, "solid"],
      [".chart .mast", 3, "dashed"],
    ]) {
      assert.deepEqual(await looksOf(page, selector), Array(count).fill(look), `${selector} should be ${look}`);
    }
  });
});
