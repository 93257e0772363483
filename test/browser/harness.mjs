// Runs the built server and Chromium, for the scripts that need what a scene can't see.
import { spawn } from "node:child_process";
import { mkdtempSync, rmSync, writeFileSync } from "node:fs";
import { tmpdir } from "node:os";
import { join } from "node:path";
import { setTimeout as sleep } from "node:timers/promises";

const site = `http://127.0.0.1:${process.env.PORT}`;
const password = "a-long-password";
const scratch = mkdtempSync(join(tmpdir(), "referrals-"));
const children = [];

process.on("exit", () => {
  for (const child of children) child.kill("SIGKILL");
  rmSync(scratch, { recursive: true, force: true, maxRetries: 10 });
});
process.on("SIGTERM", () => process.exit(1));

// test/play.sh starts when these scripts do, and takes about a second. If they keep the machine busy
// then, it often fails to remove its Chromium's profile (ENOTEMPTY), so they let it finish first.
await sleep(10_000);

async function until(what, find) {
  for (let tries = 0; tries < 1200; tries++) {
    const found = await find();
    if (found) return found;
    await sleep(50);
  }
  throw new Error(`gave up waiting for ${what}`);
}

// Prints the faults, and ends the script.
export function finish(faults) {
  for (const fault of faults) console.log(fault);
  process.exit(faults.length === 0 ? 0 : 1);
}

// ## The server

let log = "";

// Returns the chair.
export async function startServer() {
  const env = {
    PORT: process.env.PORT,
    DATA: join(scratch, "data"),
    SMTP: "log",
    ADMIN_EMAIL: "chair@example.com",
    ADMIN_PASSWORD: password,
  };
  const server = spawn(process.env.PROGRAM, { env, stdio: ["ignore", "ignore", "pipe"] });
  children.push(server);
  server.stderr.on("data", (text) => (log += text));
  await until("the server", () => log.includes("listening on"));
  return signIn("chair@example.com");
}

async function post(name, args, cookie = "") {
  const headers = { "content-type": "application/json", cookie };
  const body = JSON.stringify(args);
  const reply = await fetch(`${site}/_calls/${name}`, { method: "POST", headers, body });
  if (!reply.ok) throw new Error(`${name} got ${reply.status}: ${await reply.text()}`);
  return reply;
}

async function signIn(email) {
  const reply = await post("account/sign_in", { email, password });
  const cookie = reply.headers.getSetCookie().map((it) => it.split(";")[0]).join("; ");
  const call = async (name, args = {}) => (await post(name, args, cookie)).json();
  return { id: reply.headers.get("stet-signed-in"), email, call };
}

// The server prints each mail, which starts with a code or with a link that ends in one.
async function mailedCode(email) {
  const firstLine = () => log.split(`to "${email}"`)[1]?.match(/mail: +(?:".*#)?([\w-]+)"?\n/);
  return (await until(`the mail to ${email}`, firstLine))[1];
}

// Returns a new member, who has listed their business.
export async function member(chair, name, email, business) {
  await chair.call("people/invite", { name, email });
  await post("reset/set_password", { code: await mailedCode(email), password });
  const joined = await signIn(email);
  await joined.call("directory/describe", { change: { was: null, now: business } });
  return joined;
}

export async function apply(name, email) {
  await post("account/join", { name, email, password, code: null });
  await post("account/join", { name, email, password, code: await mailedCode(email) });
}

export function refer(sender, receiver, trade, details) {
  return sender.call("sending/send", { receiver_id: receiver.id, trade, details });
}

// ## Chromium

// Signs them in with a fresh, ordinary profile. Without Chromium, the script is skipped.
export async function openBrowser(person) {
  const profile = mkdtempSync(join(scratch, "profile-"));
  const flags = [
    "--headless=new",
    "--remote-debugging-pipe",
    "--no-first-run",
    "--disable-background-networking",
    `--user-data-dir=${profile}`,
    ...(process.getuid() === 0 ? ["--no-sandbox"] : []), // It has none for root.
    "about:blank",
  ];
  const stdio = ["ignore", "ignore", "ignore", "pipe", "pipe"];
  const chromium = spawn(process.env.CHROME_PATH ?? "chromium", flags, { stdio });
  children.push(chromium);
  chromium.on("error", (error) => {
    if (!process.env.SKIP_FILE) throw error;
    writeFileSync(process.env.SKIP_FILE, "Chromium isn't installed");
    process.exit(0);
  });

  const send = connect(chromium);
  const firstTab = async () =>
    (await send("Target.getTargets")).targetInfos.find((it) => it.type === "page");
  const { targetId } = await until("a tab", firstTab);
  const { sessionId } = await send("Target.attachToTarget", { targetId, flatten: true });
  const browser = new Browser(chromium, profile, (method, args) => send(method, args, sessionId));

  await browser.resize(1280);
  await browser.visit("/");
  await browser.type("[name=email]", person.email);
  await browser.type("[name=password]", password);
  await browser.click("Sign in");
  await browser.waitFor(".signed-in");
  return browser;
}

// Returns a function that sends a command of the DevTools protocol, and gives its result.
function connect(chromium) {
  const waiting = new Map();
  let unread = "", lastId = 0;
  chromium.stdio[4].setEncoding("utf8").on("data", (text) => {
    const messages = (unread + text).split("\0");
    unread = messages.pop();
    for (const message of messages.map((it) => JSON.parse(it))) waiting.get(message.id)?.(message);
  });

  return (method, params = {}, sessionId) =>
    new Promise((resolve, reject) => {
      const id = ++lastId;
      waiting.set(id, ({ result, error }) => (error ? reject(error) : resolve(result)));
      chromium.stdio[3].write(JSON.stringify({ id, method, params, sessionId }) + "\0");
    });
}

class Browser {
  constructor(chromium, profile, send) {
    Object.assign(this, { chromium, profile, send });
  }

  // Runs a function in the page.
  async run(action, ...args) {
    const expression = `(${action})(...${JSON.stringify(args)})`;
    const options = { expression, returnByValue: true, userGesture: true };
    const { result, exceptionDetails } = await this.send("Runtime.evaluate", options);
    if (exceptionDetails) throw new Error(exceptionDetails.exception.description);
    return result.value;
  }

  // A page that the server drew may drop a click until its script has taken it over. A run fails
  // if the page is loading afresh, as it does after a sign-in.
  runUntil(what, action) {
    const isReady = () => document.readyState === "complete" && !document.body.ariaBusy;
    const attempt = async () => (await this.run(isReady)) && this.run(action, what);
    return until(what, () => attempt().catch(() => false));
  }

  waitFor(selector) {
    return this.runUntil(selector, (it) => document.querySelector(it) !== null);
  }

  waitForText(text) {
    return this.runUntil(text, (it) => document.body.innerText.includes(it));
  }

  async visit(address) {
    await this.send("Page.navigate", { url: site + address });
    await this.waitFor("h1");
  }

  resize(width) {
    const metrics = { width, height: 900, deviceScaleFactor: 1, mobile: false };
    return this.send("Emulation.setDeviceMetricsOverride", metrics);
  }

  click(label) {
    return this.runUntil(label, (wanted) => {
      const control = [...document.querySelectorAll("a, button, label")].find(
        (it) => it.checkVisibility() && (it.ariaLabel ?? it.innerText.trim()) === wanted,
      );
      control?.click();
      return control !== undefined;
    });
  }

  // Chromium only remembers what seems to come from a keyboard.
  async type(selector, text) {
    await this.waitFor(selector);
    await this.run((it) => document.querySelector(it).focus(), selector);
    for (const key of text) await this.send("Input.dispatchKeyEvent", { type: "char", text: key });
  }

  async pressEnter() {
    const key = { key: "Enter", windowsVirtualKeyCode: 13, text: "\r" };
    await this.send("Input.dispatchKeyEvent", { type: "keyDown", ...key });
  }

  async close() {
    const closed = new Promise((resolve) => this.chromium.on("close", resolve));
    this.send("Browser.close").catch(() => {});
    await closed;
  }
}
