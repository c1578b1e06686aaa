#!/usr/bin/env node
// Checks that a plan that's out of date is drawn dimmed. A page test can't read an element's style
// or its pixels, so this asks Chromium about the built site.
import assert from "node:assert/strict";
import { spawn } from "node:child_process";
import { EventEmitter, once } from "node:events";
import { mkdtemp, readFile, rm } from "node:fs/promises";
import { createServer } from "node:http";
import { tmpdir } from "node:os";
import { extname, join } from "node:path";
import { setTimeout as sleep } from "node:timers/promises";

const { SITE, CHROME, CHROME_PATH } = process.env;
const signal = AbortSignal.timeout(120_000);

const types = { ".html": "text/html", ".css": "text/css", ".js": "text/javascript" };
const server = createServer(async (request, response) => {
  const { pathname } = new URL(request.url, "http://127.0.0.1");
  const file = join(SITE, pathname === "/" ? "index.html" : pathname);
  const body = await readFile(file).catch(() => null);
  response.writeHead(body ? 200 : 404, { "content-type": types[extname(file)] ?? "text/plain" });
  response.end(body);
});
await once(server.listen(0, "127.0.0.1"), "listening");

const profile = await mkdtemp(join(tmpdir(), "dimming-"));
const flags = ["--headless", "--remote-debugging-pipe", `--user-data-dir=${profile}`];

// Chromium's own sandbox doesn't work for root.
if (process.getuid() === 0) flags.push("--no-sandbox");
const chromium = spawn(CHROME ?? CHROME_PATH ?? "chromium", flags, {
  stdio: ["ignore", "ignore", "ignore", "pipe", "pipe"],
  signal,
});

// The DevTools protocol has one JSON message before each zero byte.
const replies = new EventEmitter();
let unread = "";
let lastId = 0;
chromium.stdio[4].setEncoding("utf8").on("data", (chunk) => {
  const messages = (unread + chunk).split("\0");
  unread = messages.pop();
  for (const reply of messages.map((text) => JSON.parse(text))) replies.emit(`${reply.id}`, reply);
});

async function send(method, params, sessionId) {
  chromium.stdio[3].write(JSON.stringify({ id: ++lastId, method, params, sessionId }) + "\0");
  const [{ result, error }] = await once(replies, `${lastId}`, { signal });
  assert.ifError(error ?? result.exceptionDetails);
  return result;
}

// Returns a way to run a function in the page.
async function openTab(url) {
  const { targetId } = await send("Target.createTarget", { url: "about:blank" });
  const { sessionId } = await send("Target.attachToTarget", { targetId, flatten: true });
  await send("Page.navigate", { url }, sessionId);
  return async (code, ...values) => {
    const expression = `(${code})(...${JSON.stringify(values)})`;
    const reply = await send("Runtime.evaluate", { expression, returnByValue: true }, sessionId);
    return reply.result.value;
  };
}

// These three run in the page.
function shows(text) {
  return document.body?.innerText.includes(text);
}

function enter(selector, value) {
  const field = document.querySelector(selector);
  field.focus();
  field.value = value;
  field.dispatchEvent(new Event("input", { bubbles: true }));
}

// The opacities that the matches are drawn with, which include those of all that's around them.
function opacities(selector) {
  const drawn = (it) => (it ? getComputedStyle(it).opacity * drawn(it.parentElement) : 1);
  return [...new Set([...document.querySelectorAll(selector)].map(drawn))];
}

try {
  const inPage = await openTab(`http://127.0.0.1:${server.address().port}/`);
  const waitFor = async (text) => {
    while (!(await inPage(shows, text))) await sleep(50);
  };
  const expectOpacity = async (selector, opacity) => {
    assert.deepEqual({ [selector]: await inPage(opacities, selector) }, { [selector]: [opacity] });
  };

  // The example goes by the real clock here, so its dates are typed in.
  const birthDate = "[aria-label='Birth date']";
  await waitFor("Hire date");
  await inPage(enter, "form fieldset:nth-of-type(1) [type=date]", "2027-06-07");
  await inPage(enter, "form fieldset:nth-of-type(2) [type=date]", "2026-05-31");
  await waitFor("you're back on");

  await inPage(enter, birthDate, "2027-06-29");
  await waitFor("An answer needs fixing");
  for (const part of [".overview h2", ".timeline", ".details"]) await expectOpacity(part, 0.55);
  await expectOpacity(".outcome", 0.55);
  for (const part of [".needs-fixing", ".problem", birthDate]) await expectOpacity(part, 1);

  await inPage(enter, birthDate, "2027-06-28");
  await waitFor("3 weeks late");
  await expectOpacity(`.overview h2, ${birthDate}, .results > *, .birth-sheet > *`, 1);

  const budget = ".priorities [inputmode=numeric]";
  await inPage(() => document.querySelector("[aria-label='A budget']").click());
  await waitFor("meets your budget");
  await inPage(enter, budget, "-1");
  await waitFor("An answer needs fixing");
  await expectOpacity(".overview h2, .fit, .outcome, .timeline, .details", 0.55);
  for (const part of [".needs-fixing", ".problem", budget]) await expectOpacity(part, 1);
} finally {
  server.close();
  await Promise.all([once(chromium, "exit"), send("Browser.close")]);
  await rm(profile, { recursive: true, force: true, maxRetries: 5 });
}
