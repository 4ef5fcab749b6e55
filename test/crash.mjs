#!/usr/bin/env node
// A crash takes the latest writes to localStorage, and Stet puts them back from IndexedDB a moment
// after the page opens. This imitates one, and makes that moment last for as long as it needs.
import assert from "node:assert/strict"
import { setTimeout as sleep } from "node:timers/promises"
import { with_browser } from "./support/chromium.mjs"

const local_storage = tab => tab.run(() => ({ ...localStorage }))

async function saves(tab) {
  return Object.entries(await local_storage(tab)).filter(([key]) => /(game|rescues)$/.test(key)).sort()
}

const shows = (tab, text) => tab.wait_for(text => document.body.innerText.includes(text), text)

const press_key = (tab, key) => tab.send("Input.dispatchKeyEvent", { type: "keyDown", key })

// This runs in another tab, and keeps every database busy until `is_held` is false.
async function hold_databases() {
  window.is_held = true
  for (const { name } of await indexedDB.databases()) {
    const opening = indexedDB.open(name)
    await new Promise(resolve => opening.onsuccess = resolve)
    const stores = [...opening.result.objectStoreNames]
    const store = opening.result.transaction(stores, "readwrite").objectStore(stores[0])
    const keep_busy = () => { if (window.is_held) store.count().onsuccess = keep_busy }
    keep_busy()
  }
}

// Takes localStorage back to `older`, and takes the early steps before the rest has been put back.
async function crash_and_reopen(tab, other, older, early_steps) {
  await tab.visit("/empty")
  await other.run(older => { localStorage.clear(); Object.assign(localStorage, older) }, older)
  await tab.wait_for(older => Object.keys(older).every(key => localStorage[key] == older[key]), older)
  await other.run(hold_databases)
  await tab.visit("/")
  await early_steps()
  await other.run(() => { window.is_held = false })
}

// Each is the rescue that the tab has open, if any, and what's pressed there.
const early_presses = [
  [null, tab => press_key(tab, "1")],
  [null, tab => tab.press("Cuddle")],
  [null, tab => tab.run(() => document.querySelector("[role=switch]").click())],
  [null, tab => tab.press("Start over", "Wash them")],
  [null, tab => tab.press("Rescues", "Cat person", "Feed")],
  ["Good intentions", tab => press_key(tab, "1")],
  ["Good intentions", tab => tab.press("Try again")],
]

await with_browser(async open_tab => {
  const tab = await open_tab(), other = await open_tab()
  await other.visit("/empty")
  await tab.open()
  await tab.press("Feed", "Next", "Rescues", "Good intentions", "Cuddle", "Back to my socks")
  await sleep(1000)
  const older = await local_storage(tab)

  for (let hour = 1; hour < 6; hour++) await tab.press("Feed", "Next")
  await tab.press("Start the day", "Call the sitter", "Lights out", "Start the day", "Call the sitter")
  await tab.press("Rescues", "Good intentions", "Cuddle", "Back to my socks")
  await sleep(2000)
  const latest = await saves(tab)

  // The second delay is that of a device so slow that the page has to accept presses first.
  for (const delay of [0, 1100]) {
    for (const [rescue, press] of early_presses) {
      if (rescue) await tab.press("Rescues", rescue)
      await crash_and_reopen(tab, other, older, async () => {
        await shows(tab, rescue ? "1 scene used" : "Day 1 · Morning")
        await sleep(delay)
        await press(tab)
      })

      if (rescue) await shows(tab, "2 scenes used")
      if ((await tab.texts(".tally")).length) await tab.press("Back to my socks")
      await shows(tab, "Day 3 · Make-believe")
      await tab.visit("/")
      await shows(tab, "Day 3 · Make-believe")
      assert.deepEqual(await tab.texts(".readiness button"), ["18 memories"])
      assert.deepEqual(await saves(tab), latest, `${press}`)
    }
  }
})

// Opens a new game, and presses Feed a second after it's drawn, by the page's own clock.
async function feed_after_a_second(tab) {
  await tab.send("Page.addScriptToEvaluateOnNewDocument", {
    source: `new MutationObserver((_, observer) => {
      const feed = document.querySelector(".cares button")
      if (!feed) return
      observer.disconnect()
      setTimeout(() => feed.click(), 1000)
    }).observe(document, { childList: true, subtree: true })`,
  })
  await tab.visit("/")
  await shows(tab, "1 memory")
}

const unsaved = "Your changes couldn't be saved on this device."

// With storage blocked, a press counts, and the player is told that it isn't saved.
await with_browser(async open_tab => {
  const tab = await open_tab()
  await feed_after_a_second(tab)
  await shows(tab, unsaved)
}, { profile: { default_content_setting_values: { cookies: 2 } } })

// So too while IndexedDB doesn't answer, and that press is saved with the first move after it has.
await with_browser(async open_tab => {
  const tab = await open_tab(), other = await open_tab()
  await tab.open()
  await other.visit("/empty")
  await other.run(hold_databases)
  await feed_after_a_second(tab)
  await shows(tab, unsaved)
  await other.run(() => { window.is_held = false })
  await sleep(2000)
  await tab.press("Next")
  await tab.visit("/")
  await shows(tab, "Day 1 · Morning")
})
