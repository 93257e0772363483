#!/usr/bin/env node
// Looks for customers and notes in Chromium's own files, after a member has signed out and closed it.
import { readFileSync, readdirSync } from "node:fs";
import { join, relative } from "node:path";
import { setTimeout as sleep } from "node:timers/promises";
import { finish, member, openBrowser, refer, startServer } from "./browser/harness.mjs";

const chair = await startServer();
const ann = await member(chair, "Ann", "ann@example.com", { name: "Pipes", trades: ["Plumber"] });
const bo = await member(chair, "Bo", "bo@example.com", { name: "Tiles", trades: ["Tiler"] });
const patel = {
  name: "Mrs Patel",
  phone: "555 0142",
  email: "patel@example.net",
  job: "Retile the bathroom",
};
const quinn = {
  name: "Mr Quinn",
  phone: "555 0177",
  email: "quinn@example.net",
  job: "Porch at 12 Elm Road",
};
const [note, reason] = ["Key is under the mat", "She never pays"];
const secrets = [...Object.values(patel), ...Object.values(quinn), note, reason];
const id = await refer(ann, bo, "Tiler", patel);
const toDecline = await refer(ann, bo, "Tiler", { ...patel, job: "A kitchen floor" });

// Chromium notes what's in a page's fields every few seconds.
const pause = () => sleep(4000);

const visits = {
  async search(tab) {
    await tab.click("Referrals");
    await tab.type("[type=search]", patel.name);
    await tab.pressEnter();
    await pause();
    await tab.click(patel.name);
    await tab.waitForText("The customer");
  },
  async refer(tab) {
    await tab.visit(`/refer?trade=Tiler&to=${bo.id}`);
    await tab.type("form input[required]", quinn.name);
    await tab.type("[type=tel]", quinn.phone);
    await tab.type("[inputmode=email]", quinn.email);
    await tab.type("textarea", quinn.job);
    await tab.click("They're happy for me to pass this on");
    await pause();
    await tab.click("Send referral");
    await tab.waitForText("The customer");
  },
  async "refer again"(tab) {
    await tab.visit(`/refer/${id}`);
  },
  async note(tab) {
    await tab.visit(`/referrals/${id}`);
    await tab.type("[name=note]", note);
    await pause();
    await tab.click("Add note");
    await tab.waitFor(".note");
  },
  async correct(tab) {
    await tab.visit(`/referrals/${id}`);
    await tab.click("Correct the details");
    await tab.waitFor(".customer textarea");
  },
  async decline(tab) {
    await tab.visit(`/referrals/${toDecline}`);
    await tab.click("Decline");
    await tab.type("dialog textarea", reason);
    await pause();
    await tab.click("Decline it");
    await tab.waitForText("You declined this referral.");
  },
};

function filesWith(profile, text) {
  const spellings = [Buffer.from(text, "utf8"), Buffer.from(text, "utf16le")];
  return readdirSync(profile, { recursive: true, withFileTypes: true })
    .filter((entry) => entry.isFile())
    .map((entry) => join(entry.parentPath, entry.name))
    .filter((path) => spellings.some((it) => readFileSync(path).includes(it)))
    .map((path) => relative(profile, path));
}

async function faultsOf([name, visit]) {
  const tab = await openBrowser(name === "decline" ? bo : ann);
  await visit(tab);
  await pause();
  await tab.click("Sign out");
  await tab.waitForText("Welcome back");
  await tab.close();

  // A profile that saved no session would pass whatever the page did.
  if (!filesWith(tab.profile, "127.0.0.1").some((file) => file.includes("Sessions"))) {
    return [`${name}: Chromium saved no session`];
  }

  return secrets.flatMap((text) =>
    filesWith(tab.profile, text).map((file) => `${name}: "${text}" is in ${file}`),
  );
}

finish((await Promise.all(Object.entries(visits).map(faultsOf))).flat());
