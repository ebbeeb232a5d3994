// Opens the built site in Chromium, for settings that a page test can't emulate.
import { spawn } from "node:child_process";
import { once } from "node:events";
import fs from "node:fs";
import http from "node:http";
import os from "node:os";
import path from "node:path";

function findChromium() {
  const names = ["chromium", "chromium-browser", "google-chrome", "chrome-headless-shell"];
  const onPath = process.env.PATH.split(path.delimiter).flatMap(dir => names.map(name => path.join(dir, name)));
  return [process.env.CHROME, process.env.CHROME_PATH, ...onPath].find(file => file && fs.existsSync(file));
}

function serve(request, response) {
  const file = path.join(process.env.SITE, request.url === "/" ? "index.html" : request.url);
  if (!fs.existsSync(file)) return response.writeHead(404).end();
  response.writeHead(200, { "content-type": file.endsWith(".js") ? "text/javascript" : "text/html" });
  response.end(fs.readFileSync(file));
}

// Returns a function that sends a DevTools command, and waits for its answer.
function connect(chromium) {
  const waiting = [];
  let unread = "";
  chromium.stdio[4].setEncoding("utf8").on("data", text => {
    const messages = (unread + text).split("\0");
    unread = messages.pop();
    for (const message of messages.map(it => JSON.parse(it))) waiting[message.id]?.(message);
  });

  return (method, params, sessionId) => new Promise((resolve, reject) => {
    const id = waiting.push(({ result, error }) => error ? reject(Error(error.message)) : resolve(result)) - 1;
    chromium.stdio[3].write(JSON.stringify({ id, method, params, sessionId }) + "\0");
  });
}

export async function withTab(test) {
  const program = findChromium();
  if (!program) return fs.writeFileSync(process.env.SKIP_FILE, "Chromium wasn't found.");

  const server = http.createServer(serve).listen(0, "127.0.0.1");
  await once(server, "listening");
  const profile = fs.mkdtempSync(path.join(os.tmpdir(), "old-server-"));
  const flags = ["--headless", "--remote-debugging-pipe", "--hide-scrollbars", `--user-data-dir=${profile}`];
  if (process.env.STET_NO_BROWSER_SANDBOX) flags.push("--no-sandbox");
  const chromium = spawn(program, flags, { stdio: ["ignore", "ignore", "ignore", "pipe", "pipe"], timeout: 300_000 });
  const [command, exit] = [connect(chromium), once(chromium, "exit")];
  try {
    const { targetId } = await command("Target.createTarget", { url: "about:blank" });
    const { sessionId } = await command("Target.attachToTarget", { targetId, flatten: true });
    const tab = new Tab(`http://127.0.0.1:${server.address().port}/`, (method, params) => command(method, params, sessionId));
    await tab.send("Emulation.setDeviceMetricsOverride", { width: 1440, height: 900, deviceScaleFactor: 1, mobile: false });
    await tab.visit();
    await test(tab);
  } finally {
    command("Browser.close");
    await exit;
    server.close();
    fs.rmSync(profile, { recursive: true, force: true, maxRetries: 5 });
  }
}

class Tab {
  constructor(url, send) { Object.assign(this, { url, send }); }

  // Calls a function in the page, once it has drawn what it had to.
  async run(code, ...values) {
    const expression = `new Promise(requestAnimationFrame).then(() => (${code})(...${JSON.stringify(values)}))`;
    const answer = await this.send("Runtime.evaluate", { expression, awaitPromise: true, returnByValue: true });
    if (answer.exceptionDetails) throw Error(answer.exceptionDetails.exception.description);
    return answer.result.value;
  }

  async waitFor(selector) {
    await this.run(async wanted => {
      while (!document.querySelector(wanted)) await new Promise(requestAnimationFrame);
    }, selector);
  }

  async visit() {
    await this.send("Page.navigate", { url: this.url });
    await this.waitFor(".rack");
  }

  async resume(week) {
    await this.run(saved => localStorage.setItem("week", JSON.stringify(saved)), week);
    await this.visit();
  }

  async click(selector) {
    await this.waitFor(selector);
    await this.run(wanted => document.querySelector(wanted).click(), selector);
  }

  // Motion is reduced, so that nothing is caught halfway through a blink or a fade.
  async setTheme(scheme, { isForced }) {
    const features = [
      { name: "prefers-color-scheme", value: scheme },
      { name: "forced-colors", value: isForced ? "active" : "none" },
      { name: "prefers-reduced-motion", value: "reduce" },
    ];
    await this.send("Emulation.setEmulatedMedia", { features });
  }
}
