#!/usr/bin/env node
// Checks on every screen, from 360 to 1,280 pixels, that a word is split only if it's too long for
// its card, and that no text runs out of its card. STEP=1 tries every width, which takes minutes.
import { apply, finish, member, openBrowser, refer, startServer } from "./browser/harness.mjs";

const step = Number(process.env.STEP ?? 20);
const widths = [768, 769, 810, 1024];
for (let width = 360; width <= 1280; width += step) widths.push(width);

// Some of these words fit beside an avatar, some only on a line of their own, and one nowhere.
const tooLong = "Llanfairpwllgwyngyllgogerychwyrndrobwllllantysiliogogogoch".repeat(2).slice(0, 96);
const tilers = [
  ["Bo Jensen", "Jensen Tiling"],
  ["Margaret Featherstonehaugh", "Northamptonshire Restorations"],
  ["Hubert Wolfeschlegelsteinhausenbergerdorff", "Fliesenlegermeisterbetrieb Hubert"],
  [`Cy ${tooLong}`, `${tooLong} Ltd`],
];

const chair = await startServer();
const ann = await member(chair, "Ann", "ann@example.com", { name: "Pipes", trades: ["Plumber"] });
await chair.call("people/set_role", { id: ann.id, role: "chair" });

async function move(party, id, ...statuses) {
  for (const to of statuses) {
    const { status, customer, times_reopened } = (await party.call("referrals/one", { id })).summary;
    await party.call("progress/move", { id, to, seen: { status, customer, times_reopened } });
  }
}

// Each screen has an address, and may have a button to click and something to wait for.
const screens = [
  ["/"],
  ["/refer", { click: "Tiler", shows: ".suggestion" }],
  ["/referrals"],
  ["/balances"],
  ["/balances?scope=circle"],
  ["/members"],
  ["/account"],
  ["/chair"],
  ["/chair/people"],
];

for (const [i, [name, business]] of tilers.entries()) {
  const mailbox = i < 3 ? "margaret.richardson" : tooLong.slice(0, 60).toLowerCase();
  const details = { name, phone: "555 0142", email: `${mailbox}@btinternet.com`, job: "Tiles" };
  const tiler = await member(chair, name, `${i}@example.com`, { name: business, trades: ["Tiler"] });
  await apply(name, `${mailbox}${i}@btinternet.com`);

  // Ann owes each of them one, and has an open referral each way.
  await move(ann, await refer(tiler, ann, "Plumber", details), "accepted", "won");
  const given = await refer(ann, tiler, "Tiler", details);
  const received = await refer(tiler, ann, "Plumber", details);
  await move(tiler, given, "accepted");
  await tiler.call("progress/add_note", { id: given, note: `Write to ${details.email}` });
  screens.push(
    [`/referrals/${given}`],
    [`/referrals/${received}`, { click: "Decline", shows: "dialog textarea" }],
    [`/refer/${given}`, { shows: ".suggestion" }],
    [`/refer?trade=Tiler&to=${tiler.id}`, { shows: ".suggestion :checked" }],
  );
}

// This runs in the page.
function faultsOnScreen() {
  const faults = [];
  const texts = document.createTreeWalker(document.body, NodeFilter.SHOW_TEXT);
  while (texts.nextNode()) {
    const [text, parent] = [texts.currentNode, texts.currentNode.parentElement];
    const card = parent.closest(".card, .suggestion, .next-step, li, tr, dialog, section, main");
    if (!card || !parent.checkVisibility() || parent.closest(".sr-only, thead")) continue;

    const [box, style] = [card.getBoundingClientRect(), getComputedStyle(card)];
    let room = card.clientWidth - parseFloat(style.paddingLeft) - parseFloat(style.paddingRight);

    // A row of the balances' chart is no card. Its name has a column, so that the bars line up.
    if (card.matches(".seesaw")) room = 14 * 16;

    let isShortened = false;
    for (let it = parent; it !== card; it = it.parentElement) {
      isShortened ||= getComputedStyle(it).textOverflow === "ellipsis";
    }

    for (const { 0: word, index } of text.data.matchAll(/[^\s-]+/g)) {
      const range = new Range();
      range.setStart(text, index);
      range.setEnd(text, index + word.length);
      const pieces = [...range.getClientRects()];
      const length = pieces.reduce((sum, it) => sum + it.width, 0);
      const isSplit = pieces.some((it) => it.top !== pieces[0].top);
      if (isSplit && length < room - 1 && !word.includes("@")) faults.push(`"${word}" is split`);
      if (!isShortened && pieces.some((it) => it.left < box.left - 1 || it.right > box.right + 1)) {
        faults.push(`"${word}" runs out of its card`);
      }
    }
  }

  const page = document.documentElement;
  if (page.scrollWidth > page.clientWidth) faults.push("the page scrolls sideways");
  return faults;
}

const tab = await openBrowser(ann);
const found = new Map();
for (const [address, { click, shows = "h1" } = {}] of screens) {
  await tab.resize(1280);
  await tab.visit(address);
  if (click) await tab.click(click);
  await tab.waitFor(shows);
  for (const width of widths) {
    await tab.resize(width);
    for (const fault of await tab.run(faultsOnScreen)) {
      const key = `${address.replace(/m?[0-9a-f]{32}/, "ID")}: ${fault}`;
      found.set(key, (found.get(key) ?? new Set()).add(width));
    }
  }
}

await tab.close();
finish([...found].map(([fault, at]) => `${fault} at ${[...at].join(", ")}`));
