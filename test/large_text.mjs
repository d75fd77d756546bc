#!/usr/bin/env node
// The bar fits its window whatever the browser's font size, which a page test can't set.
import assert from "node:assert/strict";
import { withTab } from "./chromium.mjs";

// Each frame counts as a quarter of a second, until the clock says that it's breakfast.
function hurryToBreakfast() {
  const request = requestAnimationFrame;
  let now = 0;
  window.requestAnimationFrame = (draw) => request(() => {
    if (document.querySelector(".census time")?.textContent !== "8:00 am") now += 250;
    draw(now);
  });
}

// What's wrong with the bar, in words.
function faultsOfBar() {
  const shown = (selector) => [...document.querySelectorAll(selector)].filter((one) => one.checkVisibility());
  const [words, buttons] = [shown(".census > *"), shown("footer button")];
  const [parts, bar] = [[...words, ...buttons], document.querySelector("footer").getBoundingClientRect()];
  const isInside = (a, b) => b.left <= a.left && a.right <= b.right && b.top <= a.top && a.bottom <= b.bottom;
  const overlaps = (a, b) => a.left < b.right && b.left < a.right && a.top < b.bottom && b.top < a.bottom;
  const nameOf = (part) => part.ariaLabel ?? (part.className || part.localName);

  const faults = [];
  if (words.length !== 2 || buttons.length !== 7) faults.push("something is missing");
  if (!isInside(bar, new DOMRect(0, 0, innerWidth, innerHeight))) faults.push("it's off the screen");
  for (const [index, part] of parts.entries()) {
    const box = part.getBoundingClientRect();
    if (!isInside(box, bar)) faults.push(`${nameOf(part)} is off the bar`);
    if (box.width < 24) faults.push(`${nameOf(part)} is too narrow`);
    for (const other of parts.slice(0, index)) {
      if (overlaps(box, other.getBoundingClientRect())) faults.push(`${nameOf(part)} is on ${nameOf(other)}`);
    }
  }

  for (const part of shown("footer, .census, .census > *, .actions button")) {
    if (part.scrollWidth > part.clientWidth) faults.push(`${nameOf(part)} spills`);
  }

  return faults;
}

const sizes = [16, 17, 18, 19, 20, 21, 22, 23, 24];

// The layout is tightest just above each width at which it changes.
const widths = [320, 360, 390, 480, 481, 560, 640, 700, 701, 720, 800, 1000, 1160, 1161, 1280, 1920];

await withTab(async ({ send, run, until, visit, resize }) => {
  await resize(320, 600);
  await visit("/?seed=1", hurryToBreakfast);
  await until(() => document.querySelector(".census time").textContent === "8:00 am");
  assert.match(await run(() => document.querySelector(".census span").textContent), /^\d\d,\d{3} commas too many$/);

  const faults = [];
  for (const hasTouchScreen of [false, true]) {
    await send("Emulation.setTouchEmulationEnabled", { enabled: hasTouchScreen });
    for (const size of sizes) {
      await send("Page.setFontSizes", { fontSizes: { standard: size } });
      await until((size) => getComputedStyle(document.documentElement).fontSize === `${size}px`, size);
      for (const width of widths) {
        await resize(width, 600);
        const found = await run(faultsOfBar);
        if (found.length > 0) {
          faults.push(`size ${size}, ${width} wide, by ${hasTouchScreen ? "touch" : "mouse"}: ${found.join(", ")}`);
        }
      }
    }
  }

  assert(faults.length === 0, `the bar doesn't fit in ${faults.length} cases:\n${faults.join("\n")}`);
});
