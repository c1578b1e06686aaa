#!/usr/bin/env node
// Checks what can be seen in high contrast, where the browser drops the page's own backgrounds. A
// page test can't force colors or read pixels, so this asks Chromium about the built site.
import assert from "node:assert/strict";
import { setTimeout as sleep } from "node:timers/promises";
import { withExample } from "./support/chromium.mjs";

// Whether most of each match's pixels stand out from the page, by a contrast of at least 3 to 1.
// This runs in the page.
async function areFilled(picture, selector) {
  const bytes = Uint8Array.from(atob(picture), (it) => it.charCodeAt(0));
  const image = await createImageBitmap(new Blob([bytes]));
  const canvas = new OffscreenCanvas(image.width, image.height).getContext("2d");
  canvas.drawImage(image, 0, 0);

  const linear = (byte) => ((byte / 255 + 0.055) / 1.055) ** 2.4;
  const lightness = ([r, g, b]) => 0.2126 * linear(r) + 0.7152 * linear(g) + 0.0722 * linear(b);
  const page = lightness(canvas.getImageData(0, 0, 1, 1).data) + 0.05;
  return [...document.querySelectorAll(selector)].map((element) => {
    const { x, y, width, height } = element.getBoundingClientRect();
    const { data } = canvas.getImageData(x, y, width, height);
    let standingOut = 0;
    for (let at = 0; at < data.length; at += 4) {
      const ratio = (lightness(data.subarray(at, at + 3)) + 0.05) / page;
      if (ratio >= 3 || ratio <= 1 / 3) standingOut += 1;
    }
    return standingOut > data.length / 4 / 2;
  });
}

// Notes all that the page says by a background alone: shapes with nothing in them, and elements
// whose background sets them apart from a like one beside them. This runs in the page.
function noteBackgrounds() {
  const background = (it) => getComputedStyle(it.cells?.[0] ?? it).backgroundColor;
  for (const it of document.querySelectorAll("body *")) {
    if (!it.checkVisibility()) continue;
    const isBare = it.role === "img" || it.matches(":empty:not(input)");
    it.toggleAttribute("data-shape", isBare && background(it) !== "rgba(0, 0, 0, 0)");
    const next = it.nextElementSibling;
    const isPair = next?.tagName === it.tagName && next.className === it.className;
    it.toggleAttribute("data-unlike", isPair && background(next) !== background(it));
  }
}

// The text of each element that can no longer be told from the next. This runs in the page.
function lookalikes() {
  const look = (it) => {
    const { backgroundColor, border, outline } = getComputedStyle(it);
    const opaque = backgroundColor.replace(/rgba\((.*), [\d.]+\)/, "rgb($1)");
    return [opaque, border, outline].join();
  };
  return [...document.querySelectorAll("[data-unlike]")]
    .filter((it) => look(it) === look(it.nextElementSibling))
    .map((it) => it.innerText);
}

await withExample(async (tab) => {
  const setColors = async (scheme, forced) => {
    const features = [
      { name: "prefers-color-scheme", value: scheme },
      { name: "forced-colors", value: forced },
    ];
    await tab.send("Emulation.setEmulatedMedia", { features });
    await tab.run(() => document.getAnimations().forEach((it) => it.finish()));
  };
  const expectFilled = async (selector, expected) => {
    const { data } = await tab.send("Page.captureScreenshot");
    const filled = await tab.run(areFilled, data, selector);
    assert.deepEqual({ [selector]: filled }, { [selector]: expected });
  };
  const count = (selector) => tab.run((it) => document.querySelectorAll(it).length, selector);
  const openTopic = async (number) => {
    const topic = `[role=tab]:nth-of-type(${number})`;
    await tab.click(topic);
    while ((await count(`${topic}[aria-selected=true]`)) === 0) await sleep(50);
  };

  // The window is tall enough for the whole page.
  const window = { width: 1280, height: 3000, deviceScaleFactor: 1, mobile: false };
  await tab.send("Emulation.setDeviceMetricsOverride", window);
  await tab.click("[aria-label=Wednesday]");
  await tab.waitFor("Nov 15");
  await openTopic(2);

  const withoutWednesday = [true, true, false, true, true, false, false];
  for (const scheme of ["light", "dark"]) {
    await setColors(scheme, "active");
    await expectFilled(".weekdays label", withoutWednesday);

    // The partner's lane has two bars, and the first week after the birth has no pay.
    await expectFilled(".lane .bar", Array(8).fill(true));
    await expectFilled(".column .share", Array(4).fill(true));
    await expectFilled("tbody tr:nth-child(4) .day", withoutWednesday);

    // A patch of the page's color behind one of these would hide its text.
    await expectFilled(".kind-family .bar span, .column:last-child span", [true, true]);
  }

  // This plan also has days at work before the birth, and vacation on top of other pay.
  await tab.enter("form fieldset:nth-of-type(1) label:last-of-type select", "four_weeks_before");
  await tab.click("[aria-label=Pay]");
  await tab.enter("[aria-label='Birth date']", "2027-06-21");
  await tab.waitFor("Prenatal leave runs out");
  for (let topic = 1; topic <= (await count("[role=tab]")); topic++) {
    await openTopic(topic);
    for (const scheme of ["light", "dark"]) {
      await setColors(scheme, "none");
      await tab.run(noteBackgrounds);
      const shapes = await count("[data-shape]");
      assert.ok(shapes > 0 && (await count("[data-unlike]")) > 0);

      await setColors(scheme, "active");
      assert.deepEqual(await tab.run(lookalikes), []);
      await expectFilled("[data-shape]", Array(shapes).fill(true));
    }
  }
});
