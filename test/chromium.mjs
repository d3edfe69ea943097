// Plays the built page in Chromium, in real time, for what a page test can't do: a fingertip with a
// width, a mouse's other buttons, a pinch whose zoom lasts, and a restart of the graphics process.
import { spawn } from "node:child_process";
import { mkdtempSync, readFileSync, rmSync } from "node:fs";
import { createServer } from "node:http";
import { tmpdir } from "node:os";
import { join } from "node:path";
import { setTimeout as sleep } from "node:timers/promises";

export { sleep };

// Generous, since other tests share the machine.
const patienceMs = 60_000;

// Runs `play` with a function that opens the page afresh, and then cleans up.
export async function withChromium(flags, play) {
  const server = createServer(serveSite);
  await new Promise(ready => server.listen(0, "127.0.0.1", ready));
  const profile = mkdtempSync(join(tmpdir(), "reef-"));

  // Chromium's sandbox can't be had as root.
  const sandbox = process.getuid() === 0 ? ["--no-sandbox"] : [];
  const chromium = spawn(
    process.env.CHROME_PATH ?? "chromium",
    ["--headless", "--remote-debugging-pipe", `--user-data-dir=${profile}`, ...sandbox, ...flags],
    { stdio: ["ignore", "ignore", "ignore", "pipe", "pipe"] },
  );
  const exited = new Promise(done => chromium.on("exit", done));
  const send = connect(chromium);
  let tab;
  try {
    await play(async screen => {
      await tab?.close();
      tab = await Tab.open(send, `http://127.0.0.1:${server.address().port}/`, screen);
      return tab;
    });
  } finally {
    send("Browser.close").catch(() => {});
    await exited;
    server.close();
    rmSync(profile, { recursive: true, force: true, maxRetries: 10 });
  }
}

function serveSite(request, response) {
  const path = request.url === "/" ? "/index.html" : request.url;
  try {
    const body = readFileSync(join(process.env.SITE, path));
    response.setHeader("content-type", path.endsWith(".js") ? "text/javascript" : "text/html");
    response.end(body);
  } catch {
    response.writeHead(404).end();
  }
}

// Returns a function that sends a command of the DevTools protocol, and waits for its result.
function connect(chromium) {
  const waiting = new Map();
  let unread = "", lastId = 0;
  chromium.stdio[4].setEncoding("utf8").on("data", text => {
    const messages = (unread + text).split("\0");
    unread = messages.pop();
    for (const { id, result, error } of messages.map(message => JSON.parse(message))) {
      if (error) waiting.get(id).reject(new Error(error.message));
      else waiting.get(id)?.resolve(result);
      waiting.delete(id);
    }
  });

  return (method, params, sessionId) => new Promise((resolve, reject) => {
    waiting.set(++lastId, { resolve, reject });
    chromium.stdio[3].write(JSON.stringify({ id: lastId, method, params, sessionId }) + "\0");
  });
}

// A target is a button's label, or a CSS selector. Places are in pixels of the screen, whatever the
// zoom.
class Tab {
  static async open(send, url, { width = 390, height = 700, touch = true, mobile = touch } = {}) {
    const { browserContextId } = await send("Target.createBrowserContext");
    const { targetId } = await send("Target.createTarget", { url: "about:blank", browserContextId });
    const { sessionId } = await send("Target.attachToTarget", { targetId, flatten: true });
    const tab = Object.assign(new Tab(), {
      send: (method, params) => send(method, params, sessionId),
      sendToBrowser: send,
      close: () => send("Target.disposeBrowserContext", { browserContextId }),
    });
    const metrics = { width, height, deviceScaleFactor: 1, mobile };
    await tab.send("Emulation.setDeviceMetricsOverride", metrics);
    await tab.send("Emulation.setTouchEmulationEnabled", { enabled: touch, maxTouchPoints: 5 });
    await tab.send("Emulation.setFocusEmulationEnabled", { enabled: true });
    await tab.send("Page.navigate", { url });
    await tab.waitFor("Push off");
    return tab;
  }

  // Calls a function in the page.
  async run(code, ...values) {
    const expression = `(${code})(...${JSON.stringify(values)})`;
    const reply = await this.send("Runtime.evaluate", { expression, awaitPromise: true, returnByValue: true });
    if (reply.exceptionDetails) throw new Error(reply.exceptionDetails.exception.description);
    return reply.result.value;
  }

  // Lets the page draw, and hear all that's been done to it.
  async settle() {
    await this.run(async () => {
      for (let i = 0; i < 4; i++) await new Promise(requestAnimationFrame);
    });
  }

  async until(what, condition) {
    for (const end = Date.now() + patienceMs; !(await condition()); await sleep(50)) {
      if (Date.now() > end) throw new Error(`never saw ${what}`);
    }
  }

  async waitFor(target) {
    await this.until(target, () => this.find(target));
    await this.settle();
  }

  // Where the target is and what it says, or null if there's none.
  find(target) {
    return this.run(target => {
      const isIt = button => (button.ariaLabel ?? button.textContent) === target;
      const found = [...document.querySelectorAll("button")].find(isIt) ?? document.querySelector(target);
      if (!found) return null;
      const box = found.getBoundingClientRect(), { offsetLeft, offsetTop, scale } = visualViewport;
      const [left, right] = [box.left, box.right].map(x => (x - offsetLeft) * scale);
      const [top, bottom] = [box.top, box.bottom].map(y => (y - offsetTop) * scale);
      return { left, right, top, bottom, x: (left + right) / 2, y: (top + bottom) / 2, text: found.textContent };
    }, target);
  }

  // Sends "Pressed" or "Released" for a button of the mouse, in the middle of a target.
  async mouse(type, target, button = "left") {
    const { x, y } = await this.find(target);
    await this.send("Input.dispatchMouseEvent", { type: `mouse${type}`, x, y, button, clickCount: 1 });
  }

  async click(target) {
    await this.waitFor(target);
    await this.mouse("Pressed", target);
    await this.mouse("Released", target);
    await this.settle();
  }

  // Sends "Start", "Move" or "End" for fingertips that are 24 pixels wide.
  async touch(type, ...fingers) {
    const scale = await this.zoom();
    const touchPoints = fingers.map(({ x, y, id = 0 }) => ({ x: x / scale, y: y / scale, id, radiusX: 12, radiusY: 12 }));
    await this.send("Input.dispatchTouchEvent", { type: `touch${type}`, touchPoints });
  }

  // The finger lifts at once, so that a busy machine can't make a long press of it.
  async tapAt(finger) {
    await Promise.all([this.touch("Start", finger), this.touch("End", finger)]);
    await this.settle();
  }

  async tap(target) {
    await this.tapAt(await this.find(target));
  }

  // Slides fingers in straight lines, each from one place to another, and lifts them.
  async slide(...ways) {
    const at = share => ways.map(([from, to], id) => (
      { x: from.x + (to.x - from.x) * share, y: from.y + (to.y - from.y) * share, id }
    ));
    await this.touch("Start", ...at(0));
    for (let step = 1; step <= 12; step++) await this.touch("Move", ...at(step / 12));
    await this.touch("End");
    await this.settle();
  }

  // Two fingers, side by side, go from one distance apart to another.
  async pinch({ x, y }, from, to) {
    await this.slide(...[-0.5, 0.5].map(side => [{ x: x + side * from, y }, { x: x + side * to, y }]));
  }

  zoom() {
    return this.run(() => visualViewport.scale);
  }
}
