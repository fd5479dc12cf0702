// Plays the built site in Chromium, for the scripts beside this file. They try what a page test
// can't: a stylus, other keyboards, and a finger that follows the line on a sliding page.
import { spawn } from "node:child_process";
import { once } from "node:events";
import { mkdtemp, readFile, rm } from "node:fs/promises";
import { createServer } from "node:http";
import { tmpdir } from "node:os";
import { extname, join } from "node:path";

const frame_time = 1000 / 60;
const media_types = { ".html": "text/html", ".js": "text/javascript", ".css": "text/css" };

// Runs in the page. Frames come only when they're asked for, and what's painted is noted in `seen`.
function watch_canvas() {
  const seen = {};
  const brush = CanvasRenderingContext2D.prototype;
  let path = [], turn = 0, now = 0, waiting = [];
  const hear = (name, listener) => {
    const call = brush[name];
    brush[name] = function (...values) {
      listener.apply(this, values);
      return call.apply(this, values);
    };
  };

  hear("setTransform", (scale, _b, _c, _d, x, y) => (seen.camera = { scale, x, y }));
  hear("beginPath", () => (path = []));
  hear("lineTo", (x, y) => path.push({ x, y }));
  hear("rotate", radians => (turn = radians));
  hear("stroke", function () {
    if (this.strokeStyle != "#c23d22") return;
    if (this.lineWidth == 3.5) seen.angle = (-turn * 180) / Math.PI;
    if (this.lineWidth == 3 && path.length > 2) seen.red_line = path;
  });

  window.requestAnimationFrame = callback => waiting.push(callback);
  window.run_frames = async (count, time) => {
    for (let frame = 0; frame < count; frame++) {
      now += time;
      for (const callback of waiting.splice(0)) callback(now);
      await scheduler.yield();
    }

    const { x, y } = document.querySelector("canvas").getBoundingClientRect();
    return { ...seen, corner: { x, y } };
  };
}

class Player {
  // The step that the nib takes next, and where each step ends, as far as the red line has shown.
  at = 0;
  ends = [];
  touches = new Map();

  constructor(send) { this.send = send; }

  async evaluate(expression) {
    const reply = await this.send("Runtime.evaluate", { expression, awaitPromise: true, returnByValue: true });
    if (reply.exceptionDetails) throw new Error(JSON.stringify(reply.exceptionDetails));
    return reply.result.value;
  }

  async wait(time, each_frame = Math.min(time, 100)) {
    this.seen = await this.evaluate(`run_frames(${Math.round(time / each_frame)}, ${each_frame})`);
    const line = this.seen.red_line;
    if (!line) return;
    this.at = Math.max(0, this.ends.findIndex(end => end.x == line[0].x && end.y == line[0].y));
    this.ends.splice(this.at, line.length, ...line);
  }

  // Where the nib would stand after this many steps, in the window as it's painted now.
  pixel_of(at) {
    const { camera, corner } = this.seen, end = this.ends[Math.max(0, at - 1)];
    return { x: corner.x + camera.x + end.x * camera.scale, y: corner.y + camera.y + end.y * camera.scale };
  }

  texts(selector) {
    return this.evaluate(`[...document.querySelectorAll("${selector}")].map(it => it.textContent)`);
  }

  async middle_of(label) {
    const box = await this.evaluate(`document.querySelector("[aria-label='${label}']").getBoundingClientRect().toJSON()`);
    return { x: box.x + box.width / 2, y: box.y + box.height / 2 };
  }

  // Each of these pointers can go down, move and go up.
  mouse(pointerType = "mouse") {
    let buttons = 0, pixel;
    const send = type => this.send("Input.dispatchMouseEvent", {
      type, ...pixel, pointerType, buttons, force: buttons / 2,
      button: buttons || type == "mouseReleased" ? "left" : "none",
    });

    return {
      down: to => ((pixel = to), (buttons = 1), send("mousePressed")),
      move: to => ((pixel = to), send("mouseMoved")),
      up: () => ((buttons = 0), send("mouseReleased")),
    };
  }

  finger(id = 1) {
    const send = (type, touchPoints) => this.send("Input.dispatchTouchEvent", { type, touchPoints });
    const put = (type, pixel) => send(type, [...this.touches.set(id, { id, ...pixel }).values()]);
    return {
      down: pixel => put("touchStart", pixel),
      move: pixel => put("touchMove", pixel),
      up: () => send("touchEnd", [this.touches.get(id)]).then(() => this.touches.delete(id)),
    };
  }

  // Takes a pointer along the line from the nib to a step, at so many steps a second. Returns the
  // pixel where it stops.
  async lead(pointer, end, pace = 100) {
    let place = this.at, pixel;
    while (place < end) {
      place = Math.min(end, place + (pace * frame_time) / 1000);
      pixel = this.pixel_of(Math.min(Math.round(place), this.ends.length));
      await pointer.move(pixel);
      await this.wait(frame_time);
    }

    return pixel;
  }
}

function connect(chromium) {
  const replies = new Map();
  let unread = "";
  chromium.stdio[4].setEncoding("utf8").on("data", text => {
    const messages = (unread + text).split("\0");
    unread = messages.pop();
    for (const message of messages.map(it => JSON.parse(it))) replies.get(message.id)?.(message);
  });

  return (method, params, sessionId) => new Promise((resolve, reject) => {
    const id = replies.size + 1;
    replies.set(id, ({ error, result }) => (error ? reject(new Error(error.message)) : resolve(result)));
    chromium.stdio[3].write(JSON.stringify({ id, method, params, sessionId }) + "\0");
  });
}

// Opens page I in a new browser with a window of this size, and lets `play` race it.
export async function race(width, height, play) {
  const server = createServer(async (request, response) => {
    const file = join(process.env.SITE, request.url == "/" ? "index.html" : request.url);
    const body = await readFile(file).catch(() => null);
    response.writeHead(body ? 200 : 404, { "content-type": media_types[extname(file)] ?? "" }).end(body);
  });
  await once(server.listen(0, "127.0.0.1"), "listening");

  const profile = await mkdtemp(join(tmpdir(), "nib-"));
  const flags = ["--headless", "--disable-background-networking", "--remote-debugging-pipe", `--user-data-dir=${profile}`];

  // Chromium won't start as root with its sandbox.
  if (process.getuid() == 0) flags.push("--no-sandbox");
  const chromium = spawn(process.env.CHROME_PATH ?? "chromium", flags, {
    stdio: ["ignore", "ignore", "ignore", "pipe", "pipe"],
    timeout: 600_000,
  });
  const ended = once(chromium, "exit").finally(() => server.close());
  const send = connect(chromium);

  try {
    const { targetId } = await send("Target.createTarget", { url: "about:blank" });
    const { sessionId } = await send("Target.attachToTarget", { targetId, flatten: true });
    const player = new Player((method, params) => send(method, params, sessionId));
    await player.send("Emulation.setDeviceMetricsOverride", { width, height, deviceScaleFactor: 1, mobile: false });
    await player.send("Page.enable");
    await player.send("Page.addScriptToEvaluateOnNewDocument", { source: `(${watch_canvas})()` });
    await player.send("Page.navigate", { url: `http://127.0.0.1:${server.address().port}/` });
    while ((await player.texts("button.primary")).length == 0);
    await player.evaluate(`document.querySelector("button.primary").click()`);
    await player.wait(2000);
    await play(player);
  } finally {
    send("Browser.close");
    await ended;
    await rm(profile, { recursive: true, maxRetries: 10 });
  }
}
