// Serves the built site, and opens it in Chromium, for the scripts in test/.
import assert from "node:assert/strict";
import { spawn } from "node:child_process";
import { EventEmitter, once } from "node:events";
import { mkdtemp, readFile, rm } from "node:fs/promises";
import { createServer } from "node:http";
import { tmpdir } from "node:os";
import { extname, join } from "node:path";
import { setTimeout as sleep } from "node:timers/promises";

const { SITE, CHROME, CHROME_PATH } = process.env;
const signal = AbortSignal.timeout(120_000);

const types = { ".html": "text/html", ".css": "text/css", ".js": "text/javascript" };
const server = createServer(async (request, response) => {
  const { pathname } = new URL(request.url, "http://127.0.0.1");
  const file = join(SITE, pathname === "/" ? "index.html" : pathname);
  const body = await readFile(file).catch(() => null);
  response.writeHead(body ? 200 : 404, { "content-type": types[extname(file)] ?? "text/plain" });
  response.end(body);
});
await once(server.listen(0, "127.0.0.1"), "listening");

const profile = await mkdtemp(join(tmpdir(), "leave-plan-"));
const flags = ["--headless", "--remote-debugging-pipe", `--user-data-dir=${profile}`];

// Chromium's own sandbox doesn't work for root.
if (process.getuid() === 0) flags.push("--no-sandbox");
const chromium = spawn(CHROME ?? CHROME_PATH ?? "chromium", flags, {
  stdio: ["ignore", "ignore", "ignore", "pipe", "pipe"],
  signal,
});

// The DevTools protocol has one JSON message before each zero byte.
const replies = new EventEmitter();
let unread = "";
let lastId = 0;
chromium.stdio[4].setEncoding("utf8").on("data", (chunk) => {
  const messages = (unread + chunk).split("\0");
  unread = messages.pop();
  for (const reply of messages.map((text) => JSON.parse(text))) replies.emit(`${reply.id}`, reply);
});

async function send(method, params, sessionId) {
  chromium.stdio[3].write(JSON.stringify({ id: ++lastId, method, params, sessionId }) + "\0");
  const [{ result, error }] = await once(replies, `${lastId}`, { signal });
  assert.ifError(error ?? result.exceptionDetails);
  return result;
}

// These two run in the page.
function shows(text) {
  return document.body?.innerText.includes(text);
}

function enter(selector, value) {
  const field = document.querySelector(selector);
  field.focus();
  field.value = value;
  field.dispatchEvent(new Event("input", { bubbles: true }));
}

async function openTab(url) {
  const { targetId } = await send("Target.createTarget", { url: "about:blank" });
  const { sessionId } = await send("Target.attachToTarget", { targetId, flatten: true });
  const tab = {
    send: (method, params) => send(method, params, sessionId),

    // Runs a function in the page.
    async run(code, ...values) {
      const expression = `(${code})(...${JSON.stringify(values)})`;
      const options = { expression, returnByValue: true, awaitPromise: true };
      return (await tab.send("Runtime.evaluate", options)).result.value;
    },

    click: (selector) => tab.run((it) => document.querySelector(it).click(), selector),
    enter: (selector, value) => tab.run(enter, selector, value),
    async waitFor(text) {
      while (!(await tab.run(shows, text))) await sleep(50);
    },
  };
  await tab.send("Page.navigate", { url });
  return tab;
}

// Gives `check` a tab that shows the example, and then closes the browser.
export async function withExample(check) {
  try {
    const tab = await openTab(`http://127.0.0.1:${server.address().port}/`);

    // The example goes by the real clock here, so its dates are typed in.
    await tab.waitFor("Hire date");
    await tab.enter("form fieldset:nth-of-type(1) [type=date]", "2027-06-07");
    await tab.enter("form fieldset:nth-of-type(2) [type=date]", "2026-05-31");
    await tab.waitFor("you're back on");
    await check(tab);
  } finally {
    server.close();
    await Promise.all([once(chromium, "exit"), send("Browser.close")]);
    await rm(profile, { recursive: true, force: true, maxRetries: 5 });
  }
}
