// Opens the built site in Chromium, for what a page test can't do, such as enlarging the font.
import { spawn } from "node:child_process";
import { once } from "node:events";
import { mkdtempSync, readFile, rmSync } from "node:fs";
import { createServer } from "node:http";
import { tmpdir } from "node:os";
import { join } from "node:path";

function serve(folder) {
  return createServer((request, response) => {
    const path = request.url === "/" ? "index.html" : request.url;
    response.setHeader("content-type", path.endsWith(".html") ? "text/html" : "text/javascript");
    readFile(join(folder, path), (error, body) => response.writeHead(error ? 404 : 200).end(body));
  }).listen(0, "127.0.0.1");
}

// Gives a function that sends a command of the DevTools protocol, and waits for its answer.
function connect(chromium) {
  const waiting = new Map();
  let [lastId, unread] = [0, ""];
  chromium.stdio[4].setEncoding("utf8").on("data", (chunk) => {
    const messages = (unread + chunk).split("\0");
    unread = messages.pop();
    for (const message of messages.map((text) => JSON.parse(text))) {
      waiting.get(message.id)?.(message);
    }
  });

  return async (method, params, sessionId) => {
    chromium.stdio[3].write(JSON.stringify({ id: ++lastId, method, params, sessionId }) + "\0");
    const { error, result } = await new Promise((resolve) => waiting.set(lastId, resolve));
    if (error || result.exceptionDetails) throw new Error(JSON.stringify(error ?? result));
    return result;
  };
}

// Calls `use` with a tab that has the site open, in a browser with this font size and no GPU.
export async function withTab({ font, touch }, use) {
  const server = serve(process.env.SITE);
  await once(server, "listening");
  const profile = mkdtempSync(join(tmpdir(), "profile-"));
  const flags = ["--headless", "--disable-gpu", "--remote-debugging-pipe", `--user-data-dir=${profile}`];

  // Chromium has no sandbox for root, and won't start without being told so.
  if (process.getuid() === 0) flags.push("--no-sandbox");
  const chromium = spawn(process.env.CHROME_PATH ?? "chromium", flags, {
    stdio: ["ignore", "ignore", "ignore", "pipe", "pipe"],
  });

  const command = connect(chromium);
  try {
    const { targetId } = await command("Target.createTarget", { url: "about:blank" });
    const { sessionId } = await command("Target.attachToTarget", { targetId, flatten: true });
    const send = (method, params) => command(method, params, sessionId);
    const evaluate = async (expression) =>
      (await send("Runtime.evaluate", { expression, awaitPromise: true, returnByValue: true }))
        .result.value;

    await send("Page.setFontSizes", { fontSizes: { standard: font } });
    await send("Emulation.setTouchEmulationEnabled", { enabled: touch });
    await send("Page.navigate", { url: `http://127.0.0.1:${server.address().port}/` });
    while (!(await evaluate("document.querySelector('canvas') !== null")));
    await use({
      evaluate,
      resize: (width, height) =>
        send("Emulation.setDeviceMetricsOverride", { width, height, deviceScaleFactor: 1, mobile: touch }),
    });
  } finally {
    command("Browser.close");
    await once(chromium, "exit");
    server.close();
    rmSync(profile, { recursive: true, force: true, maxRetries: 10 });
  }
}
