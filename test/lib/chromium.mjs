// Drives the built site in Chromium by its DevTools protocol, for what a page test can't do.
import { spawn } from "node:child_process";
import { mkdtempSync, readFileSync, rmSync } from "node:fs";
import { createServer } from "node:http";
import { tmpdir } from "node:os";
import { extname, join } from "node:path";
import { setTimeout as sleep } from "node:timers/promises";

const types = { ".html": "text/html", ".js": "text/javascript", ".css": "text/css" };

function serveSite(request, response) {
  const path = new URL(request.url, "http://site").pathname.replace(/^\/$/, "/index.html");
  try {
    const body = readFileSync(join(process.env.SITE, path));
    response.writeHead(200, { "content-type": types[extname(path)] ?? "text/plain" }).end(body);
  } catch {
    response.writeHead(404).end();
  }
}

// Waits for up to half a minute.
export async function until(what, condition) {
  for (const end = Date.now() + 30_000; !(await condition()); await sleep(50)) {
    if (Date.now() > end) throw new Error(`It never happened that ${what}.`);
  }
}

// Runs `steps` in a browser that has nothing saved, and then closes it.
export async function withChromium(steps) {
  const server = createServer(serveSite);
  await new Promise((resolve) => server.listen(0, "127.0.0.1", resolve));
  const site = `http://127.0.0.1:${server.address().port}`;
  const profile = mkdtempSync(join(tmpdir(), "tiles-"));
  const chromium = spawn(
    process.env.CHROME_PATH ?? process.env.CHROME ?? "chromium",
    ["--headless", "--no-sandbox", "--remote-debugging-pipe", `--user-data-dir=${profile}`,
      "--window-size=1280,900"],
    { stdio: ["ignore", "ignore", "ignore", "pipe", "pipe"], timeout: 240_000 },
  );

  const waiting = new Map();
  const closed = new Promise((resolve) => chromium.on("close", resolve));
  closed.then(() => waiting.forEach((settle) => settle({ error: { message: "Chromium has gone" } })));
  let lastId = 0, unread = "";
  chromium.stdio[4].setEncoding("utf8").on("data", (chunk) => {
    const messages = (unread + chunk).split("\0");
    unread = messages.pop();
    for (const message of messages.map((text) => JSON.parse(text))) waiting.get(message.id)?.(message);
  });

  const send = (method, params = {}, sessionId) => new Promise((resolve, reject) => {
    waiting.set(++lastId, ({ result, error }) =>
      error ? reject(new Error(`${method}: ${error.message}`)) : resolve(result));
    chromium.stdio[3].write(JSON.stringify({ id: lastId, method, params, sessionId }) + "\0");
  });

  async function openTab(address) {
    const { targetId } = await send("Target.createTarget", { url: "about:blank", newWindow: true });
    const { sessionId } = await send("Target.attachToTarget", { targetId, flatten: true });
    const tab = {
      send: (method, params) => send(method, params, sessionId),

      // Calls a function in the page.
      async run(code, ...values) {
        const expression = `(${code})(...${JSON.stringify(values)})`;
        const { result, exceptionDetails } =
          await tab.send("Runtime.evaluate", { expression, returnByValue: true, awaitPromise: true });
        if (exceptionDetails) throw new Error(exceptionDetails.exception.description);
        return result.value;
      },

      async visit(address) {
        await tab.send("Page.navigate", { url: site + address });
        await until("the wall was drawn", () => tab.run(() => !!document.querySelector("#wall")));
      },

      // Clicks the button with this label, once there is one, and lets the page draw.
      async click(label) {
        await until(`"${label}" could be clicked`, () => tab.run((label) => {
          const button = [...document.querySelectorAll("button:enabled")]
            .find((button) => (button.ariaLabel ?? button.textContent.trim()) == label);
          button?.click();
          return !!button;
        }, label));
        await tab.run(() => new Promise((resolve) => requestAnimationFrame(() => setTimeout(resolve))));
      },

      wall: () => tab.run(() => document.querySelector("#wall").ariaLabel),
    };

    await tab.visit(address);
    return tab;
  }

  try {
    await steps({ send, openTab });
  } finally {
    await send("Browser.close").catch(() => {});
    await closed;
    server.close();
    rmSync(profile, { recursive: true, force: true, maxRetries: 10 });
  }
}
