#!/usr/bin/env node
// What the toasts say of a new clipping when storage goes wrong in ways that a page test can't set.
import assert from "node:assert/strict";
import { withTab } from "./chromium.mjs";

const [pastedIn, notSaved] = ["Pasted in: 1 of 18", "Clipping not saved"];

function refuse() {
  IDBFactory.prototype.open = () => { throw new DOMException("It's blocked.", "SecurityError"); };
}

function neverAnswer() {
  IDBFactory.prototype.open = () => new EventTarget();
}

function abortWrites() {
  const put = IDBObjectStore.prototype.put;
  IDBObjectStore.prototype.put = function (...args) {
    queueMicrotask(() => this.transaction.abort());
    return put.apply(this, args);
  };
}

// A transaction doesn't end while it has requests to answer.
function writeSlowly() {
  const put = IDBObjectStore.prototype.put;
  IDBObjectStore.prototype.put = function (...args) {
    const end = performance.now() + 4000;
    const dawdle = () => { if (performance.now() < end) this.count().onsuccess = dawdle; };
    dawdle();
    return put.apply(this, args);
  };
}

function listenForToasts() {
  window.heard = [];
  const seen = new Set();
  new MutationObserver(() => {
    for (const toast of document.querySelectorAll("[aria-live] .toast")) {
      if (!seen.has(toast)) heard.push(toast.textContent.replace("×", "").trim());
      seen.add(toast);
    }
  }).observe(document.body, { childList: true, subtree: true });
}

const cases = [
  [refuse, [notSaved]],
  [neverAnswer, [notSaved]],
  [abortWrites, [notSaved]],
  [writeSlowly, [notSaved, pastedIn]],
];

for (const [trouble, news] of cases) {
  await withTab(async ({ send, run, until, visit, resize }) => {
    await resize(980, 500);
    await visit("/?seed=1", trouble);
    await run(listenForToasts);

    // The keys carry the misprint up into page three's headline.
    await run(() => document.querySelector("canvas").focus());
    for (const key of [" ", "ArrowUp", "ArrowUp", "ArrowUp", " "]) {
      for (const type of ["keyDown", "keyUp"]) await send("Input.dispatchKeyEvent", { type, key });
    }

    await until(() => heard.length > 0 && document.querySelector(".toast") === null);
    assert.deepEqual(await run(() => heard), news, `with storage set to ${trouble.name}`);
  });
}
