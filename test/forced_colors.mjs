#!/usr/bin/env node
// Checks what can be seen in high contrast, where the browser drops the page's own backgrounds. A
// page test can't force colors or read pixels, so this asks Chromium about the built site.
import assert from "node:assert/strict";
import { withExample } from "./support/chromium.mjs";

// Whether most of each match's pixels stand out from the page, by a contrast of at least 3 to 1.
// This runs in the page.
async function areFilled(picture, selector) {
  const bytes = Uint8Array.from(atob(picture), (it) => it.charCodeAt(0));
  const image = await createImageBitmap(new Blob([bytes]));
  const canvas = new OffscreenCanvas(image.width, image.height).getContext("2d");
  canvas.drawImage(image, 0, 0);

  const linear = (byte) => ((byte / 255 + 0.055) / 1.055) ** 2.4;
  const lightness = ([r, g, b]) => 0.2126 * linear(r) + 0.7152 * linear(g) + 0.0722 * linear(b);
  const page = lightness(canvas.getImageData(0, 0, 1, 1).data) + 0.05;
  return [...document.querySelectorAll(selector)].map((element) => {
    const { x, y, width, height } = element.getBoundingClientRect();
    const { data } = canvas.getImageData(x, y, width, height);
    let standingOut = 0;
    for (let at = 0; at < data.length; at += 4) {
      const ratio = (lightness(data.subarray(at, at + 3)) + 0.05) / page;
      if (ratio >= 3 || ratio <= 1 / 3) standingOut += 1;
    }
    return standingOut > data.length / 4 / 2;
  });
}

await withExample(async (tab) => {
  const setColors = (scheme, forced) =>
    tab.send("Emulation.setEmulatedMedia", {
      features: [
        { name: "prefers-color-scheme", value: scheme },
        { name: "forced-colors", value: forced },
        { name: "prefers-reduced-motion", value: "reduce" },
      ],
    });
  const expectFilled = async (selector, expected) => {
    const { data } = await tab.send("Page.captureScreenshot");
    const filled = await tab.run(areFilled, data, selector);
    assert.deepEqual({ [selector]: filled }, { [selector]: expected });
  };
  const openTopic = async (number, text) => {
    await tab.click(`[role=tab]:nth-of-type(${number})`);
    await tab.waitFor(text);
  };

  // The window is tall enough for the whole page.
  const window = { width: 1280, height: 3000, deviceScaleFactor: 1, mobile: false };
  await tab.send("Emulation.setDeviceMetricsOverride", window);
  await tab.click("[aria-label=Wednesday]");
  await tab.waitFor("Nov 15");
  await openTopic(2, "A normal week pays");

  const withoutWednesday = [true, true, false, true, true, false, false];
  for (const scheme of ["light", "dark"]) {
    await setColors(scheme, "active");
    await expectFilled(".weekdays label", withoutWednesday);

    // The partner's lane has two bars, and the first week after the birth has no pay.
    await expectFilled(".lane .bar", Array(8).fill(true));
    await expectFilled(".column .share", Array(4).fill(true));
    await expectFilled("tbody tr:nth-child(4) .day", withoutWednesday);
  }
});
