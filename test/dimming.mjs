#!/usr/bin/env node
// Checks that a plan that's out of date is drawn dimmed. A page test can't read an element's style
// or its pixels, so this asks Chromium about the built site.
import assert from "node:assert/strict";
import { withExample } from "./support/chromium.mjs";

// The opacities that the matches are drawn with, which include those of all that's around them.
function opacities(selector) {
  const drawn = (it) => (it ? getComputedStyle(it).opacity * drawn(it.parentElement) : 1);
  return [...new Set([...document.querySelectorAll(selector)].map(drawn))];
}

await withExample(async (tab) => {
  const expectOpacity = async (selector, opacity) => {
    assert.deepEqual({ [selector]: await tab.run(opacities, selector) }, { [selector]: [opacity] });
  };

  const birthDate = "[aria-label='Birth date']";
  await tab.enter(birthDate, "2027-06-29");
  await tab.waitFor("An answer needs fixing");
  for (const part of [".overview h2", ".timeline", ".details"]) await expectOpacity(part, 0.55);
  await expectOpacity(".outcome", 0.55);
  for (const part of [".needs-fixing", ".problem", birthDate]) await expectOpacity(part, 1);

  await tab.enter(birthDate, "2027-06-28");
  await tab.waitFor("3 weeks late");
  await expectOpacity(`.overview h2, ${birthDate}, .results > *, .birth-sheet > *`, 1);

  const budget = ".priorities [inputmode=numeric]";
  await tab.click("[aria-label='A budget']");
  await tab.waitFor("meets your budget");
  await tab.enter(budget, "-1");
  await tab.waitFor("An answer needs fixing");
  await expectOpacity(".overview h2, .fit, .outcome, .timeline, .details", 0.55);
  for (const part of [".needs-fixing", ".problem", budget]) await expectOpacity(part, 1);
});
