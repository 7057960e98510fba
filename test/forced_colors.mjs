#!/usr/bin/env node
// Looks at the page's pixels with forced colors, as in a high-contrast theme.
import assert from "node:assert/strict";
import { withPage } from "./support/browser.mjs";

// This runs in the page. Frames only come when they're waited for, so a voyage takes seconds.
function prepare() {
  let now = 0, last = 0;
  const due = new Map();
  window.requestAnimationFrame = callback => (due.set(++last, callback), last);
  window.cancelAnimationFrame = id => due.delete(id);

  window.waitFor = async find => {
    for (let frame = 0; frame < 2000; frame++) {
      const found = find();
      if (found) return found;
      const callbacks = [...due.values()];
      due.clear();
      now += 75;
      for (const callback of callbacks) callback(now);
      await new Promise(resolve => setTimeout(resolve));
    }
    throw new Error(`${find} never came true. The page shows: ${document.body.innerText}`);
  };

  window.press = async label => {
    const buttons = () => [...document.querySelectorAll("button")];
    (await waitFor(() => buttons().find(button => button.innerText === label))).click();
  };
}

// This runs in the page. The answers are those of a sharp eye with a lead of 60, in any sea.
async function takeWatch(sparks) {
  const sides = { leftward: [..."RRLRLLRL"], rightward: [..."LLRRRLRL"] };
  await press("Take the watch");
  for (let spark = 0; spark < sparks; spark++) {
    await waitFor(() => document.querySelector(".asking"));
    const heading = document.querySelector("#seascape").ariaLabel.split(" ").pop();
    await press(sides[heading].shift() === "L" ? "Left" : "Right");
    await waitFor(() => !document.querySelector(".asking"));
  }
}

// This runs in the page. A mark is anything that takes up room, and has no words or picture.
function findMarks() {
  for (const animation of document.getAnimations()) animation.finish();
  window.marks = [...document.querySelectorAll("main :empty:not(canvas, svg *)")]
    .filter(mark => mark.offsetWidth > 1 && mark.offsetHeight > 1);
  for (const mark of marks) mark.style.visibility = "hidden";
  return marks.map(mark => [...mark.classList]);
}

// This runs in the page, and returns the mark's place.
function showMark(index, isShown) {
  marks[index].style.visibility = isShown ? "" : "hidden";
  marks[index].scrollIntoView({ block: "nearest", behavior: "instant" });
  const { x, y, width, height } = marks[index].getBoundingClientRect();
  return { x: x + scrollX, y: y + scrollY, width, height, scale: 1 };
}

// This runs in the page. It compares pictures of a mark's place, with the mark and without it.
async function describe(withMark, without) {
  const read = async png => {
    const image = await createImageBitmap(new Blob([Uint8Array.from(atob(png), c => c.charCodeAt())]));
    const pen = new OffscreenCanvas(image.width, image.height).getContext("2d");
    pen.drawImage(image, 0, 0);
    return pen.getImageData(0, 0, image.width, image.height);
  };
  const [before, after] = [await read(without), await read(withMark)];

  // Whether the mark stands out, at each pixel down its middle.
  const column = Array.from({ length: after.height }, (_, y) => {
    const at = 4 * (y * after.width + (after.width >> 1));
    return [0, 1, 2].some(part => Math.abs(after.data[at + part] - before.data[at + part]) > 128);
  });
  const strokes = column.filter((isInked, y) => isInked && !column[y - 1]).length;
  return ["blank", "solid", "hollow"][strokes] ?? "dashed";
}

// How each mark on the screen looks by itself, with no other over or under it.
async function lookAtMarks({ send, run }, forced, theme) {
  await send("Emulation.setEmulatedMedia", {
    features: [{ name: "forced-colors", value: forced }, { name: "prefers-color-scheme", value: theme }],
  });
  const seen = [];
  for (const [index, classes] of (await run(findMarks)).entries()) {
    const picture = async isShown =>
      (await send("Page.captureScreenshot", { clip: await run(showMark, index, isShown) })).data;
    seen.push({ classes, look: await run(describe, await picture(true), await picture(false)) });
  }
  return seen;
}

// Whatever the marks are, forced colors neither hide one nor make unlike ones alike. `expected`
// then says how many of them have a class, and how those look.
async function checkMarks(page, expected) {
  const usual = await lookAtMarks(page, "none", "dark");
  for (const theme of ["dark", "light"]) {
    const forced = await lookAtMarks(page, "active", theme);
    for (const [index, { classes, look }] of forced.entries()) {
      const name = `With ${theme} forced colors, "${classes.join(" ")}"`;
      assert(look !== "blank" || usual[index].look === "blank", `${name} vanishes`);
      const twin = forced.find((other, at) => other.look === look && usual[at].look !== usual[index].look);
      assert(!twin, `${name} looks like "${twin?.classes.join(" ")}"`);
    }

    for (const [name, looks] of Object.entries(expected)) {
      const counts = {};
      for (const { look } of forced.filter(mark => mark.classes.includes(name))) {
        counts[look] = (counts[look] ?? 0) + 1;
      }
      assert.deepEqual({ theme, name, counts }, { theme, name, counts: looks });
    }
  }
}

await withPage(prepare, async page => {
  const { send, run } = page;
  await send("Emulation.setDeviceMetricsOverride", { width: 400, height: 520, deviceScaleFactor: 1, mobile: false });
  for (const label of ["Come aboard", "Skip practice"]) await run(label => press(label), label);
  for (let sea = 0; sea < 3; sea++) await run(takeWatch, 16);
  await run(() => press("Skip to your reading"));
  const headline = await run(async () => (await waitFor(() => document.querySelector(".report h2"))).innerText);
  assert.equal(headline, "Your eye runs 56 ms ahead of the world");

  // The key has one more of each mark than the three strips do, apart from the mast.
  await checkMarks(page, {
    dot: { solid: 24 + 1, hollow: 24 + 1 },
    ahead: { solid: 24 + 1 },
    level: { solid: 3 + 1 },
    mast: { dashed: 3 },
  });

  await run(() => press("Stay out for 48 more sparks"));
  await run(takeWatch, 5);
  await checkMarks(page, { done: { solid: 5 } });
});
