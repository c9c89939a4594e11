#!/usr/bin/env node
// Kills a real browser, which loses its latest saves until Stet puts them back from IndexedDB, and
// plays again as early as it can.
import assert from "node:assert/strict";
import { cpSync, mkdtempSync, rmSync } from "node:fs";
import { tmpdir } from "node:os";
import { join } from "node:path";
import { after, before, describe, test } from "node:test";
import { setTimeout as sleep } from "node:timers/promises";
import { withBrowser } from "./support/chromium.mjs";

const [monday, saturday, sunday] = ["2027-03-01", "2027-03-06", "2027-03-07"];
const folder = mkdtempSync(join(tmpdir(), "only-the-feet-show-"));
const crashed = join(folder, "crashed");
const newProfile = () => mkdtempSync(join(folder, "profile-"));

// On a busy machine, a save could take more than the second that it's given to reach the disk.
function watchTheDisk() {
  const put = IDBObjectStore.prototype.put;
  IDBObjectStore.prototype.put = function (...args) {
    const texts = JSON.stringify(localStorage);
    this.transaction.addEventListener("complete", () => (window.onDisk = texts));
    return put.apply(this, args);
  };
}

before(() =>
  withBrowser(crashed, async (tab) => {
    await tab.beforeEachPage(watchTheDisk);
    await tab.open(monday);
    await tab.type("BOAWAITABLEYES");
    await tab.click(`.day[href$="${sunday}"]`);
    await tab.type("MOPONES");
    await tab.click(".lift");
    await sleep(1000);
    await tab.waitFor(() => window.onDisk === JSON.stringify(localStorage));
    await expectAllThePlay(tab);
  }),
);

after(() => rmSync(folder, { recursive: true, maxRetries: 5 }));

function afterTheCrash(steps) {
  const profile = newProfile();
  cpSync(crashed, profile, { recursive: true, verbatimSymlinks: true });
  return withBrowser(profile, steps);
}

function readPage() {
  const label = (element) => element.getAttribute("aria-label");
  return {
    letters: [...document.querySelectorAll(".square")].map((it) => label(it).match(/: ([A-Z]),/)?.[1] ?? ".").join(""),
    lift: label(document.querySelector(".lift")),
    isMondayRestored: label(document.querySelector(".day")).endsWith("restored"),
  };
}

async function expectAllThePlay(tab) {
  assert.deepEqual(await tab.ask(readPage), {
    letters: "MOPONES".padEnd(24, "."),
    lift: "Lift the spell, 2 left",
    isMondayRestored: true,
  });
}

// Holds up the first database that the page opens, which is the one that saves come back from.
// Others answer at once, so this also fails if reading a file stops waiting for that one.
function stallTheDisk() {
  const { promise, resolve } = Promise.withResolvers();
  window.wakeTheDisk = resolve;
  const open = IDBFactory.prototype.open;
  IDBFactory.prototype.open = function (...args) {
    IDBFactory.prototype.open = open;
    const request = open.apply(this, args);
    const putOff = (event) => {
      event.stopImmediatePropagation();
      promise.then(() => request.dispatchEvent(new Event("success")));
    };

    request.addEventListener("success", putOff, { once: true });
    return request;
  };
}

const [ctrl, shift] = [2, 8];
const keys = [..."abcdefghijklmnopqrstuvwxyz ", "Backspace", "Delete", "Enter", "ArrowDown", "ArrowRight"];

async function tryEverything(tab) {
  for (const key of [...keys, ".", ...keys, "."]) await tab.press(key);
  for (const modifiers of [ctrl, ctrl + shift]) await tab.press("z", modifiers);
  await tab.ask(() => {
    for (const control of document.querySelectorAll("button, a")) control.click();
  });
}

describe("saves", { concurrency: 2 }, () => {
  // This one mostly waits, so the others run beside it.
  test("if the disk is so slow that Stet gives up, play isn't saved, and the page says so", () =>
    afterTheCrash(async (tab) => {
      const stall = await tab.beforeEachPage(stallTheDisk);
      await tab.open(sunday);
      await tab.ask(() => wakeTheDisk());
      await tab.type("MOP");
      assert.equal((await tab.ask(readPage)).letters.slice(0, 3), "MOP");
      assert.match(await tab.ask(() => document.body.innerText), /nothing that you play now is saved/);

      await tryEverything(tab);
      await sleep(1000);
      await tab.send("Page.removeScriptToEvaluateOnNewDocument", stall);
      await tab.open(sunday);
      await expectAllThePlay(tab);
    }));

  for (const rate of [1, 6]) {
    test(`a key as soon as the board shows loses nothing, at 1/${rate} of the processor's speed`, () =>
      afterTheCrash(async (tab) => {
        await tab.send("Emulation.setCPUThrottlingRate", { rate });
        await tab.open(sunday);
        await tab.type("M");
        await sleep(2000);
        await expectAllThePlay(tab);
        await tab.open(sunday);
        await expectAllThePlay(tab);
      }));
  }

  test("a lift on another day, as soon as it shows, loses nothing", () =>
    afterTheCrash(async (tab) => {
      await tab.open(saturday, ".lift");
      await tab.click(".lift");
      await sleep(1000);
      await tab.open(sunday);
      await expectAllThePlay(tab);
    }));

  for (const day of [monday, saturday, sunday]) {
    test(`while a slow disk holds the saves, no key or control on ${day} changes any of them`, () =>
      afterTheCrash(async (tab) => {
        const stall = await tab.beforeEachPage(stallTheDisk);
        await tab.open(day, ".page");
        const end = Date.now() + 2000;
        do await tryEverything(tab);
        while (Date.now() < end);

        await tab.ask(() => wakeTheDisk());
        await sleep(1000);
        await tab.send("Page.removeScriptToEvaluateOnNewDocument", stall);
        await tab.open(sunday);
        await expectAllThePlay(tab);
      }));
  }

  test("while the saves take three seconds, the page says only that it's looking, and takes no key", () =>
    withBrowser(newProfile(), async (tab) => {
      await tab.open(sunday);
      await tab.type("MOP");
      await tab.beforeEachPage(stallTheDisk);
      await tab.open(sunday, ".waiting");
      await sleep(1500);
      await tab.type("X");
      assert.equal(await tab.ask(() => document.body.innerText.trim()), "Looking for your board…");

      await sleep(1500);
      await tab.ask(() => wakeTheDisk());
      await tab.waitFor(() => document.activeElement.id === "square-0");
      assert.equal((await tab.ask(readPage)).letters, "MOP".padEnd(24, "."));
    }));

  test("a browser that refuses every save can be played in, and the page says so", () =>
    withBrowser(newProfile(), async (tab) => {
      await tab.beforeEachPage(() => {
        Storage.prototype.setItem = IDBFactory.prototype.open = () => {
          throw new DOMException("Refused", "SecurityError");
        };
      });

      await tab.open(sunday);
      await sleep(1000);
      await tab.type("MOP");
      assert.equal((await tab.ask(readPage)).letters, "MOP".padEnd(24, "."));
      await tab.waitFor(() => /couldn.t be saved/.test(document.body.innerText));
    }));
});
