// Serves the built site, and drives Chromium through its DevTools pipe.
import { spawn } from "node:child_process";
import { once } from "node:events";
import { existsSync, mkdtempSync, readFileSync, rmSync } from "node:fs";
import { createServer } from "node:http";
import { tmpdir } from "node:os";
import { delimiter, extname, join } from "node:path";
import { after } from "node:test";

const types = { ".html": "text/html", ".js": "text/javascript", ".css": "text/css" };
const phone = [400, 700, 1];

async function serve(site) {
  const server = createServer((request, response) => {
    const { pathname } = new URL(request.url, "http://127.0.0.1");
    const file = join(site, pathname === "/" ? "index.html" : pathname);
    if (!existsSync(file)) return response.writeHead(404).end();
    response.writeHead(200, { "content-type": types[extname(file)] ?? "application/octet-stream" });
    response.end(readFileSync(file));
  });
  await once(server.listen(0, "127.0.0.1"), "listening");
  return server;
}

function findChromium() {
  const names = ["chromium", "chromium-browser", "google-chrome", "chrome-headless-shell"];
  const onPath = process.env.PATH.split(delimiter).flatMap((dir) => names.map((it) => join(dir, it)));
  const found = process.env.CHROME || process.env.CHROME_PATH || onPath.find((it) => existsSync(it));
  if (!found) throw new Error("Chromium isn't on the PATH, and CHROME_PATH isn't set");
  return found;
}

export async function launch() {
  const server = await serve(process.env.SITE);
  const profile = mkdtempSync(join(tmpdir(), "smile-"));
  const flags = [
    "--headless",
    "--no-sandbox", // It only loads this site, and a container may have no sandbox to give it.
    "--mute-audio",
    "--autoplay-policy=document-user-activation-required",
    "--disable-background-networking",
    "--remote-debugging-pipe",
    `--user-data-dir=${profile}`,
  ];
  const chromium = spawn(findChromium(), flags, { stdio: ["ignore", "ignore", "ignore", "pipe", "pipe"] });
  const exited = once(chromium, "exit");

  const waiting = [];
  exited.then(() => waiting.forEach((answer) => answer({ error: { message: "Chromium has gone" } })));
  let unread = "";
  chromium.stdio[4].setEncoding("utf8").on("data", (text) => {
    const messages = (unread + text).split("\0");
    unread = messages.pop();
    for (const message of messages.map((it) => JSON.parse(it))) waiting[message.id]?.(message);
  });

  async function send(method, params, sessionId) {
    const { error, result } = await new Promise((answer) => {
      const id = waiting.push(answer) - 1;
      chromium.stdio[3].write(JSON.stringify({ id, method, params, sessionId }) + "\0");
    });
    if (error) throw new Error(`${method}: ${error.message}`);
    return result;
  }

  // Each of `preparations` is a function, or a list of one and its arguments. They run in the page,
  // before the page's own scripts.
  async function open(address, preparations = [], [width, height, density] = phone) {
    const { targetId } = await send("Target.createTarget", { url: "about:blank" });
    const { sessionId } = await send("Target.attachToTarget", { targetId, flatten: true });
    const tell = (method, params) => send(method, params, sessionId);
    const callOf = (code, args) => `(${code})(...${JSON.stringify(args)})`;

    async function run(code, ...args) {
      const call = { expression: callOf(code, args), awaitPromise: true, returnByValue: true };
      const { result, exceptionDetails } = await tell("Runtime.evaluate", call);
      if (exceptionDetails) throw new Error(result.description);
      return result.value;
    }

    async function until(code) {
      for (const deadline = Date.now() + 60_000; !(await run(code)); ) {
        if (Date.now() > deadline) throw new Error(`never true: ${code}`);
        await new Promise((done) => setTimeout(done, 20));
      }
    }

    async function click(label) {
      const place = await run((label) => {
        const buttons = [...document.querySelectorAll("button")];
        const button = buttons.find((it) => (it.ariaLabel ?? it.textContent) === label);
        const { x, y, width, height } = button.getBoundingClientRect();
        return { x: x + width / 2, y: y + height / 2 };
      }, label);
      for (const type of ["mousePressed", "mouseReleased"]) {
        await tell("Input.dispatchMouseEvent", { type, ...place, button: "left", clickCount: 1 });
      }
    }

    const screen = { width, height, deviceScaleFactor: density, mobile: false };
    await tell("Emulation.setDeviceMetricsOverride", screen);
    await tell("Page.enable");
    for (const [code, ...args] of preparations.map((it) => [it].flat())) {
      await tell("Page.addScriptToEvaluateOnNewDocument", { source: callOf(code, args) });
    }

    await tell("Page.navigate", { url: `http://127.0.0.1:${server.address().port}${address}` });
    await until(() => document.querySelector(".play") !== null);
    return { tell, run, until, click, close: () => send("Target.closeTarget", { targetId }) };
  }

  async function close() {
    // If it were killed, its helpers could still be writing to the profile.
    await Promise.race([exited, send("Browser.close")]);
    await exited;
    server.close();
    rmSync(profile, { recursive: true, force: true, maxRetries: 10 });
  }

  return { open, close, crashGraphics: () => send("Browser.crashGpuProcess") };
}

// One browser for all of a script's tests, which closes after the last.
export async function launchForScript() {
  const browser = await launch();
  after(() => browser.close());
  return browser;
}
