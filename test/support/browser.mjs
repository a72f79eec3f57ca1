// Drives the built site in Chromium, for what a page test can't see: sizes of type, and paper.
import { spawn } from "node:child_process";
import { once } from "node:events";
import { mkdtemp, readFile, rm } from "node:fs/promises";
import { createServer } from "node:http";
import { tmpdir } from "node:os";
import { extname, join } from "node:path";

const types = { ".html": "text/html", ".js": "text/javascript", ".css": "text/css" };

export async function withPage(run) {
  const server = createServer(async (request, response) => {
    const file = request.url === "/" ? "index.html" : request.url;
    const body = await readFile(join(process.env.SITE, file)).catch(() => null);
    response.writeHead(body ? 200 : 404, { "content-type": types[extname(file)] ?? "text/plain" });
    response.end(body);
  });
  await once(server.listen(0, "127.0.0.1"), "listening");

  const profile = await mkdtemp(join(tmpdir(), "turnip-"));
  const flags = ["--headless", "--remote-debugging-pipe", `--user-data-dir=${profile}`];
  if (process.env.STET_NO_BROWSER_SANDBOX) flags.push("--no-sandbox");
  const chromium = spawn(process.env.CHROME ?? process.env.CHROME_PATH ?? "chromium", flags, {
    stdio: ["ignore", "ignore", "ignore", "pipe", "pipe"],
    timeout: 300_000,
  });
  const ended = once(chromium, "exit");
  const send = connect(chromium);
  try {
    const { targetId } = await send("Target.createTarget", { url: "about:blank" });
    const { sessionId } = await send("Target.attachToTarget", { targetId, flatten: true });
    const address = `http://127.0.0.1:${server.address().port}/`;
    await run(new Page(address, (method, params) => send(method, params, sessionId)));
  } finally {
    await send("Browser.close").catch(() => chromium.kill());
    await ended;
    server.close();
    await rm(profile, { recursive: true, maxRetries: 10 });
  }
}

// The DevTools protocol is JSON on two pipes, with a zero byte after each message.
function connect(chromium) {
  const waiting = new Map();
  let unread = "";
  let lastId = 0;
  chromium.stdio[4].setEncoding("utf8").on("data", (chunk) => {
    const messages = (unread + chunk).split("\0");
    unread = messages.pop();
    for (const message of messages.map((text) => JSON.parse(text))) {
      waiting.get(message.id)?.(message);
    }
  });
  chromium.on("exit", () => waiting.forEach((answer) => answer({ error: { message: "it quit" } })));

  return async (method, params, sessionId) => {
    const id = ++lastId;
    chromium.stdio[3].write(JSON.stringify({ id, method, params, sessionId }) + "\0");
    const { result, error } = await new Promise((answer) => waiting.set(id, answer));
    if (error) throw new Error(`Chromium failed at ${method}: ${error.message}`);
    return result;
  };
}

class Page {
  constructor(address, send) {
    this.address = address;
    this.send = send;
  }

  // Calls the function inside the page.
  async run(code, ...values) {
    const { result, exceptionDetails } = await this.send("Runtime.evaluate", {
      expression: `(${code})(...${JSON.stringify(values)})`,
      awaitPromise: true,
      returnByValue: true,
    });
    if (exceptionDetails) throw new Error(exceptionDetails.exception.description);
    return result.value;
  }

  // Waits for a control with this label, and clicks it, or types in it if there's some text.
  async use(label, text) {
    const attempt = (label, text) => {
      const control = [...document.querySelectorAll("button, input, select")].find(
        (it) => (it.ariaLabel ?? it.textContent) === label,
      );
      if (!control) return false;
      if (text === null) {
        control.click();
      } else {
        control.value = text;
        control.dispatchEvent(new InputEvent("input", { bubbles: true }));
        control.dispatchEvent(new Event("change", { bubbles: true }));
      }

      return new Promise((done) => requestAnimationFrame(() => done(true)));
    };
    const deadline = Date.now() + 30_000;
    while (!(await this.run(attempt, label, text))) {
      if (Date.now() > deadline) throw new Error(`Nothing on the page is labeled "${label}".`);
      await new Promise((done) => setTimeout(done, 50));
    }
  }

  // Opens the page with this save, or with none.
  async open(saved) {
    await this.send("Page.navigate", { url: this.address + "favicon.svg" });
    await this.run((saved) => {
      localStorage.clear();
      if (saved) localStorage.turnip = JSON.stringify(saved);
    }, saved);
    await this.send("Page.navigate", { url: this.address });
  }

  saved() {
    return this.run(() => JSON.parse(localStorage.turnip));
  }

  // Opens the page with no save, and fills in New tale.
  async chooseFamily({ number, size, everyonePulls = false, atHome }) {
    await this.open(null);
    await this.use("New tale");
    await this.use(size);
    if (everyonePulls) await this.use("Everyone pulls");
    if (atHome) await this.use("Stays at home", atHome);
    await this.use("Family number", `${number}`);
  }

  // The save of a family that's been won. Five pulls bring everyone out, and then it has a pull for
  // each line that `linesFor` makes from the winning bargains, and the pull that wins.
  async wonTale(choice, linesFor = () => []) {
    await this.chooseFamily(choice);
    await this.use("Begin");
    const saved = await this.saved();
    const { family } = saved.tale;
    const line = family.winning_line;
    const lines = [[], [], [], [], [], ...linesFor(line.bargains)];
    const attempts = [...lines.map((bargains) => ({ bargains })), line];
    return { ...saved, tale: { family, asked: family.helpers, line, attempts } };
  }
}
