#!/usr/bin/env node
// Copies a result in a real browser, since a page test's clipboard never refuses.
import { mkdtempSync, rmSync } from "node:fs";
import { tmpdir } from "node:os";
import { join } from "node:path";
import { after, test } from "node:test";
import { withBrowser } from "./support/chromium.mjs";

const profile = mkdtempSync(join(tmpdir(), "only-the-feet-show-"));
after(() => rmSync(profile, { recursive: true, maxRetries: 5 }));

function refuseToCopy() {
  const refuse = () => Promise.reject(new DOMException("Refused", "NotAllowedError"));
  Clipboard.prototype.write = Clipboard.prototype.writeText = refuse;
  Document.prototype.execCommand = () => false;
}

test("if the browser refuses to copy a result, the page says so", () =>
  withBrowser(profile, async (tab) => {
    await tab.beforeEachPage(refuseToCopy);
    await tab.open("2027-03-01");
    await tab.type("BOAWAITABLEYES");
    await tab.waitFor(() => document.querySelector(".finale") !== null);
    await tab.click(".finale button:not(.icon)");
    await tab.waitFor(() => document.body.innerText.includes("This browser wouldn’t copy it."));
  }));
