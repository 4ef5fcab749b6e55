#!/usr/bin/env node
// A crash takes the latest writes to localStorage, and Stet puts them back from IndexedDB a moment
// after the page opens. This imitates one, and makes that moment last for as long as it needs.
import assert from "node:assert/strict"
import { setTimeout as sleep } from "node:timers/promises"
import { with_browser } from "./support/chromium.mjs"

const local_storage = tab => tab.run(() => ({ ...localStorage }))

async function saves(tab) {
  return Object.entries(await local_storage(tab)).filter(([key]) => /(game|rescues)$/.test(key)).sort()
}

const shows = (tab, text) => tab.wait_for(text => document.body.innerText.includes(text), text)

const press_key = (tab, key) => tab.send("Input.dispatchKeyEvent", { type: "keyDown", key })

// This runs in another tab, and keeps every database busy until `is_held` is false.
async function hold_databases() {
  window.is_held = true
  for (const { name } of await indexedDB.databases()) {
    const opening = indexedDB.open(name)
    await new Promise(resolve => opening.onsuccess = resolve)
    const stores = [...opening.result.objectStoreNames]
    const store = opening.result.transaction(stores, "readwrite").objectStore(stores[0])
    const keep_busy = () => { if (window.is_held) store.count().onsuccess = keep_busy }
    keep_busy()
  }
}

// Takes localStorage back to `older`, and takes the early steps before the rest has been put back.
async function crash_and_reopen(tab, other, older, early_steps) {
  await tab.visit("/empty")
  await other.run(older => { localStorage.clear(); Object.assign(localStorage, older) }, older)
  await tab.wait_for(older => Object.keys(older).every(key => localStorage[key] == older[key]), older)
  await other.run(hold_databases)
  await tab.visit("/")
  await early_steps()
  await other.run(() => { window.is_held = false })
}

await with_browser(async open_tab => {
  const tab = await open_tab(), other = await open_tab()
  await other.visit("/empty")
  await tab.open()
  await tab.press("Feed", "Next")
  await sleep(1000)
  const older = await local_storage(tab)

  for (let hour = 1; hour < 6; hour++) await tab.press("Feed", "Next")
  await tab.press("Start the day", "Call the sitter", "Lights out", "Start the day", "Call the sitter")
  await sleep(2000)
  const latest = await saves(tab)

  await crash_and_reopen(tab, other, older, async () => {
    await shows(tab, "Day 1 · Morning")
    await press_key(tab, "1")
  })
  await shows(tab, "Day 3 · Make-believe")
  await tab.open()
  assert.deepEqual(await tab.texts(".clock, .readiness button"), ["Day 3 · Make-believe", "18 memories"])
  assert.deepEqual(await saves(tab), latest)
})
