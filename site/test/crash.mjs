#!/usr/bin/env node
// Kills a real browser, which loses its latest saves until Stet puts them back from IndexedDB, and
// plays again as early as it can.
import assert from "node:assert/strict";
import { cpSync, mkdtempSync, rmSync } from "node:fs";
import { tmpdir } from "node:os";
import { join } from "node:path";
import { after, before, test } from "node:test";
import { setTimeout as sleep } from "node:timers/promises";
import { withBrowser } from "./support/chromium.mjs";

const [monday, saturday, sunday] = ["2027-03-01", "2027-03-06", "2027-03-07"];
const folder = mkdtempSync(join(tmpdir(), "only-the-feet-show-"));
const crashed = join(folder, "crashed");
const newProfile = () => mkdtempSync(join(folder, "profile-"));

before(() =>
  withBrowser(crashed, async (tab) => {
    await tab.open(monday);
    await sleep(1000);
    await tab.type("BOAWAITABLEYES");
    await tab.click(`.day[href$="${sunday}"]`);
    await tab.type("MOPONES");
    await tab.click(".lift");
    await sleep(1000);
    await expectAllThePlay(tab);
  }),
);

after(() => rmSync(folder, { recursive: true, maxRetries: 5 }));

function afterTheCrash(steps) {
  const profile = newProfile();
  cpSync(crashed, profile, { recursive: true, verbatimSymlinks: true });
  return withBrowser(profile, steps);
}

function readPage() {
  const label = (element) => element.getAttribute("aria-label");
  return {
    letters: [...document.querySelectorAll(".square")].map((it) => label(it).match(/: ([A-Z]),/)?.[1] ?? ".").join(""),
    lift: label(document.querySelector(".lift")),
    isMondayRestored: label(document.querySelector(".day")).endsWith("restored"),
  };
}

async function expectAllThePlay(tab) {
  assert.deepEqual(await tab.ask(readPage), {
    letters: "MOPONES".padEnd(24, "."),
    lift: "Lift the spell, 2 left",
    isMondayRestored: true,
  });
}

for (const rate of [1, 6]) {
  test(`a key as soon as the board shows loses nothing, at 1/${rate} of the processor's speed`, () =>
    afterTheCrash(async (tab) => {
      await tab.send("Emulation.setCPUThrottlingRate", { rate });
      await tab.open(sunday);
      await tab.type("M");
      await sleep(2000);
      await expectAllThePlay(tab);
      await tab.open(sunday);
      await expectAllThePlay(tab);
    }));
}

test("a lift on another day, as soon as it shows, loses nothing", () =>
  afterTheCrash(async (tab) => {
    await tab.open(saturday, ".lift");
    await tab.click(".lift");
    await sleep(1000);
    await tab.open(sunday);
    await expectAllThePlay(tab);
  }));

// Holds up the first database that the page opens, which is the one that saves come back from.
// Others answer at once, so this also fails if reading a file stops waiting for that one.
function stallTheDisk() {
  const { promise, resolve } = Promise.withResolvers();
  window.wakeTheDisk = resolve;
  const open = IDBFactory.prototype.open;
  IDBFactory.prototype.open = function (...args) {
    IDBFactory.prototype.open = open;
    const request = open.apply(this, args);
    const putOff = (event) => {
      event.stopImmediatePropagation();
      promise.then(() => request.dispatchEvent(new Event("success")));
    };

    request.addEventListener("success", putOff, { once: true });
    return request;
  };
}

const [ctrl, shift] = [2, 8];
const keys = [..."abcdefghijklmnopqrstuvwxyz ", "Backspace", "Delete", "Enter", "ArrowDown", "ArrowRight"];

async function tryEverything(tab) {
  for (const key of [...keys, ".", ...keys, "."]) await tab.press(key);
  for (const modifiers of [ctrl, ctrl + shift]) await tab.press("z", modifiers);
  await tab.ask(() => {
    for (const control of document.querySelectorAll("button, a")) control.click();
  });
}

for (const day of [monday, saturday, sunday]) {
  test(`while a slow disk holds the saves, no key or control on ${day} changes any of them`, () =>
    afterTheCrash(async (tab) => {
      const stall = await tab.beforeEachPage(stallTheDisk);
      await tab.open(day, ".page");
      const end = Date.now() + 2000;
      do await tryEverything(tab);
      while (Date.now() < end);

      await tab.ask(() => wakeTheDisk());
      await sleep(1000);
      await tab.send("Page.removeScriptToEvaluateOnNewDocument", stall);
      await tab.open(sunday);
      await expectAllThePlay(tab);
    }));
}

test("a browser that refuses every save can be played in, and the page says so", () =>
  withBrowser(newProfile(), async (tab) => {
    await tab.beforeEachPage(() => {
      Storage.prototype.setItem = IDBFactory.prototype.open = () => {
        throw new DOMException("Refused", "SecurityError");
      };
    });

    await tab.open(sunday);
    await sleep(1000);
    await tab.type("MOP");
    assert.equal((await tab.ask(readPage)).letters, "MOP".padEnd(24, "."));
    await tab.waitFor(() => /couldn.t be saved/.test(document.body.innerText));
  }));
