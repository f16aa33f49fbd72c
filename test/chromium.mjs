// Drives the built site in Chromium, for what a page test can't show: windows that really run at
// the same time, and sheets of paper.
import { spawn } from "node:child_process";
import { once } from "node:events";
import { mkdtempSync, readFileSync } from "node:fs";
import { rm } from "node:fs/promises";
import { createServer } from "node:http";
import { tmpdir } from "node:os";
import { join } from "node:path";
import { setTimeout as sleep } from "node:timers/promises";

// Women of 40 with no ties or places, as the page saves them. Each hotel has `rooms` rooms of 4.
export function tripOf({ travelers, hotels, rooms, buses, seats = 45 }) {
  const numbered = (count, make) => Array.from({ length: count }, (_, id) => [id, make(id)]);
  const plan = (count, make) => ({ places: numbered(count, make), seats: [] });
  const traveler = (id) => ({
    name: `Pilgrim ${id}`,
    sex: "woman",
    age: 40,
    spot: { x: (id % 25) * 110, y: Math.floor(id / 25) * 110 },
  });

  return {
    stet_version: 2,
    name: "Kloter 12",
    web: { travelers: numbered(travelers, traveler), ties: [] },
    hotels: numbered(hotels.length, (at) => ({
      name: hotels[at],
      rooms: plan(rooms, (id) => ({ name: `Room ${101 + id}`, capacity: 4 })),
    })),
    buses: plan(buses, (id) => ({ name: `Bus ${id + 1}`, capacity: seats })),
  };
}

class Window {
  constructor(send, address) {
    Object.assign(this, { send, address });
  }

  // Calls a function in the page.
  async run(code, ...values) {
    const expression = `(${code})(...${JSON.stringify(values)})`;
    const reply = await this.send("Runtime.evaluate", { expression, returnByValue: true });
    if (reply.exceptionDetails) throw new Error(reply.exceptionDetails.exception.description);
    return reply.result.value;
  }

  async until(code, ...values) {
    for (const end = Date.now() + 60_000; !(await this.run(code, ...values)); await sleep(50)) {
      if (Date.now() > end) throw new Error(`This never came true: ${code} ${values}`);
    }
  }

  // Loads the page, with this trip if there's one.
  async load(trip) {
    if (trip) await this.run((text) => localStorage.setItem("trip", text), JSON.stringify(trip));
    await this.run(() => (window.isOld = true));
    await this.send("Page.navigate", { url: this.address });
    await this.until(() => !window.isOld && document.querySelector("#board") !== null);
  }

  // Finds a button or a label, and returns a function that clicks there, even if the page is busy.
  async aimAt(label) {
    const point = await this.run((label) => {
      const control = [...document.querySelectorAll("button, label")]
        .find((it) => (it.ariaLabel ?? it.textContent.trim()) === label);
      control.scrollIntoView({ block: "nearest" });
      const box = control.getBoundingClientRect();
      return { x: box.x + box.width / 2, y: box.y + box.height / 2 };
    }, label);

    const mouse = (type) =>
      this.send("Input.dispatchMouseEvent", { type, ...point, button: "left", clickCount: 1 });
    return () => Promise.all([mouse("mousePressed"), mouse("mouseReleased")]);
  }

  async click(label) {
    await (await this.aimAt(label))();
  }

  async type(label, text) {
    await this.click(label);
    await this.send("Input.insertText", { text });
  }

  texts(selector) {
    return this.run((it) => [...document.querySelectorAll(it)].map((e) => e.textContent), selector);
  }

  saved() {
    return this.run(() => JSON.parse(localStorage.getItem("trip")));
  }
}

// Calls `use` with a function that opens a window on the site, and then closes everything.
export async function withChromium(use) {
  const server = createServer((request, response) => {
    const file = request.url.startsWith("/assets/") ? request.url : "index.html";
    response.setHeader("content-type", file.endsWith(".js") ? "text/javascript" : "text/html");
    response.end(readFileSync(join(process.env.SITE, file)));
  });

  await once(server.listen(0, "127.0.0.1"), "listening");
  const profile = mkdtempSync(join(tmpdir(), "pilgrims-"));
  const chromium = spawn(
    process.env.CHROME_PATH ?? process.env.CHROME ?? "chromium",
    ["--headless", "--no-sandbox", "--remote-debugging-pipe", `--user-data-dir=${profile}`],
    { stdio: ["ignore", "ignore", "ignore", "pipe", "pipe"], timeout: 600_000 },
  );

  const exited = once(chromium, "exit");
  const waiting = [];
  let unread = "";
  chromium.stdio[4].setEncoding("utf8").on("data", (text) => {
    const messages = (unread + text).split("\0");
    unread = messages.pop();
    for (const { id, result, error } of messages.map((it) => JSON.parse(it))) {
      if (error) waiting[id].reject(new Error(error.message));
      else waiting[id]?.resolve(result);
    }
  });

  const send = (method, params, sessionId) =>
    new Promise((resolve, reject) => {
      const id = waiting.push({ resolve, reject }) - 1;
      chromium.stdio[3].write(`${JSON.stringify({ id, method, params, sessionId })}\0`);
    });

  async function open() {
    const blank = { url: "about:blank", newWindow: true, width: 1400, height: 900 };
    const { targetId } = await send("Target.createTarget", blank);
    const { sessionId } = await send("Target.attachToTarget", { targetId, flatten: true });
    const address = `http://127.0.0.1:${server.address().port}/`;
    const window = new Window((method, params) => send(method, params, sessionId), address);
    await window.load();
    return window;
  }

  try {
    await Promise.race([use(open), exited.then(() => Promise.reject(new Error("Chromium ended.")))]);
  } finally {
    server.close();
    send("Browser.close");
    await exited;
    await rm(profile, { recursive: true, force: true, maxRetries: 10 });
  }
}
