// Drives the built site in Chromium, for what a page test can't do: press the keys of another
// layout, catch an animation partway, and look at the screen's pixels.
import { spawn } from "node:child_process";
import { EventEmitter, once } from "node:events";
import { mkdtemp, readFile, rm } from "node:fs/promises";
import { createServer } from "node:http";
import { tmpdir } from "node:os";
import { extname, join } from "node:path";

const contentTypes = { ".html": "text/html", ".js": "text/javascript", ".css": "text/css" };

async function serveSite() {
  const server = createServer(async (request, response) => {
    const file = join(process.env.SITE, request.url === "/" ? "index.html" : join("/", request.url));
    const body = await readFile(file).catch(() => undefined);
    response.writeHead(body ? 200 : 404, { "content-type": contentTypes[extname(file)] ?? "" });
    response.end(body);
  });
  await once(server.listen(0, "127.0.0.1"), "listening");
  return server;
}

// Speaks the DevTools protocol to a new tab. Each message is JSON, and ends in a zero byte.
async function connect(chromium) {
  const messages = new EventEmitter();
  let unread = "", lastId = 0, sessionId;
  chromium.stdio[4].setEncoding("utf8").on("data", (chunk) => {
    const texts = (unread + chunk).split("\0");
    unread = texts.pop();
    for (const message of texts.map((text) => JSON.parse(text))) {
      messages.emit(message.id ?? message.method, message);
    }
  });

  async function send(method, params) {
    const id = ++lastId;
    chromium.stdio[3].write(JSON.stringify({ id, method, params, sessionId }) + "\0");
    const [{ result, error }] = await once(messages, id);
    if (error) throw new Error(`${method}: ${error.message}`);
    return result;
  }

  const { targetId } = await send("Target.createTarget", { url: "about:blank" });
  ({ sessionId } = await send("Target.attachToTarget", { targetId, flatten: true }));
  await send("Page.enable");
  await send("Emulation.setFocusEmulationEnabled", { enabled: true });
  const tab = new Tab(send, messages);
  await tab.setAnimation(false);
  return tab;
}

export const [alt, ctrl, meta, shift] = [1, 2, 4, 8];

class Tab {
  constructor(send, messages) {
    Object.assign(this, { send, messages });
  }

  // Calls a function in the page.
  async run(code, ...values) {
    const { result, exceptionDetails } = await this.send("Runtime.evaluate", {
      expression: `(${code})(...${JSON.stringify(values)})`,
      awaitPromise: true,
      returnByValue: true,
    });
    if (exceptionDetails) throw new Error(exceptionDetails.exception.description);
    return result.value;
  }

  settle() {
    return this.run(() => new Promise((done) => requestAnimationFrame(() => setTimeout(done))));
  }

  setAnimation(isOn) {
    return this.send("Emulation.setEmulatedMedia", {
      features: [{ name: "prefers-reduced-motion", value: isOn ? "no-preference" : "reduce" }],
    });
  }

  // Opens the page as on a first visit.
  async open(width = 1280, height = 800) {
    await this.send("Storage.clearDataForOrigin", { origin: this.site, storageTypes: "local_storage" });
    await this.resize(width, height);
    await this.reload();
  }

  async reload() {
    await Promise.all([
      once(this.messages, "Page.loadEventFired"),
      this.send("Page.navigate", { url: this.site }),
    ]);
    await this.settle();
  }

  resize(width, height) {
    return this.send("Emulation.setDeviceMetricsOverride", {
      width, height, deviceScaleFactor: 1, mobile: false,
    });
  }

  texts(selector) {
    return this.run((s) => [...document.querySelectorAll(s)].map((e) => e.textContent), selector);
  }

  async click(selector, text = "") {
    const middle = await this.run((selector, text) => {
      const target = [...document.querySelectorAll(selector)].find((e) => e.textContent.includes(text));
      target.scrollIntoView({ block: "nearest" });
      const { x, y, width, height } = target.getBoundingClientRect();
      return { x: x + width / 2, y: y + height / 2 };
    }, selector, text);
    await this.clickAt(middle);
  }

  async clickAt(point, whileDown = () => {}) {
    const mouse = { ...point, button: "left", clickCount: 1 };
    await this.send("Input.dispatchMouseEvent", { type: "mousePressed", ...mouse });
    await whileDown();
    await this.send("Input.dispatchMouseEvent", { type: "mouseReleased", ...mouse });
    await this.settle();
  }

  // `key` is what the press types, and `code` is where the key is.
  async press(key, code = key, modifiers = 0) {
    const text = key === "Enter" ? "\r" : undefined;
    await this.send("Input.dispatchKeyEvent", { type: "keyDown", key, code, modifiers, text });
    await this.send("Input.dispatchKeyEvent", { type: "keyUp", key, code, modifiers });
    await this.settle();
  }
}

export async function withTab(steps) {
  const server = await serveSite();
  const profile = await mkdtemp(join(tmpdir(), "puppets-"));
  const flags = [
    "--headless", "--remote-debugging-pipe", "--hide-scrollbars", "--mute-audio",
    "--disable-background-networking", `--user-data-dir=${profile}`,
    // Where only a patch is repainted, a curve that its edge cuts is smoothed differently, so two
    // photographs of the same page could differ.
    "--disable-partial-raster",
  ];
  if (process.env.STET_NO_BROWSER_SANDBOX) flags.push("--no-sandbox");

  const chromium = spawn(process.env.CHROME_PATH ?? "chromium", flags, {
    stdio: ["ignore", "ignore", "ignore", "pipe", "pipe"],
  });
  const closed = once(chromium, "close");
  try {
    const tab = await connect(chromium);
    tab.site = `http://127.0.0.1:${server.address().port}`;
    await steps(tab);
  } finally {
    chromium.kill();
    await closed;
    server.close();
    await rm(profile, { recursive: true, force: true, maxRetries: 10 });
  }
}
