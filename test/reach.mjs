#!/usr/bin/env node
// Plays a game to its win and opens each dialog, and on every screen tries narrow windows and large
// text. Each control has to show whole, and the page mustn't scroll sideways.
import { with_browser } from "./support/chromium.mjs"

// Each is a width in pixels and the browser's font size. A scroll bar leaves 180 of 195.
const sizes = [
  ...[180, 195, 215, 235, 260, 290, 320, 345, 359, 360, 390, 640, 992].map(width => [width, 16]),
  [390, 20], [390, 24], [540, 24],
]

// This runs in the page. A tree's habits are left out, since the player pans to those.
function faults(width) {
  const found = []
  if (document.documentElement.scrollWidth > width) found.push("the page scrolls sideways")
  const front = [...document.querySelectorAll("dialog[open]")].at(-1) ?? document.body
  for (const control of front.querySelectorAll("button, label, select")) {
    if (!control.checkVisibility() || control.matches(".sr-only")) continue
    const name = control.ariaLabel ?? control.textContent.trim()
    if (control.scrollWidth > control.clientWidth + 1 && control.closest(".controls")) {
      found.push(`"${name}" spills out of itself`)
    }

    // Whatever is in a box that scrolls can be brought to anywhere in that box.
    let box = control.getBoundingClientRect()
    for (let around = control.parentElement; around; around = around.parentElement) {
      const edge = around.getBoundingClientRect(), overflow = getComputedStyle(around).overflowX
      const is_panel = around.matches("html, dialog, .patch")
      if (!is_panel && overflow == "visible") continue
      if (!is_panel && ["auto", "scroll"].includes(overflow) && box.width <= edge.width) box = edge
      if (box.left < edge.left - 0.5 || box.right > edge.right + 0.5) found.push(`"${name}" is cut off`)
    }
  }

  return [...new Set(found)]
}

const problems = []

async function look(tab, screen) {
  for (const [width, font_size] of sizes) {
    await tab.send("Page.setFontSizes", { fontSizes: { standard: font_size } })
    await tab.send("Emulation.setDeviceMetricsOverride", {
      width, height: 800, deviceScaleFactor: 1, mobile: true,
    })
    await tab.run(() => new Promise(done => requestAnimationFrame(() => requestAnimationFrame(done))))
    const found = await tab.run(faults, width)
    if (found.length) problems.push(`${screen}, ${width} wide, font ${font_size}: ${found.join(", ")}`)
  }
}

// The care label's rules.
function right_care(scene) {
  const has = word => scene.toLowerCase().includes(word)
  if (has("rumbling")) return "Feed"
  if (has("yawning")) return has("dark") ? "Tuck in" : "Play"
  if (has("fidgeting")) return has("storm") ? "Cuddle" : "Play"
  return has("crying") ? "Cuddle" : "Do nothing"
}

// On a slow machine, the round may have played out before it can be skipped.
async function give(tab, care) {
  await tab.press(care)
  await tab.run(() => {
    const button = document.querySelector(".prompt button")
    if (button.textContent.trim() == "Skip") button.click()
  })
}

async function stage_muddles(tab) {
  for (let scenes = 0; scenes < 3; scenes++) {
    const [muddle] = await tab.texts(".suggestions button")
    if (!muddle) return
    await give(tab, right_care(muddle))
    await tab.press("Next")
  }
}

await with_browser(async open_tab => {
  const tab = await open_tab()
  await tab.send("Emulation.setTouchEmulationEnabled", { enabled: true })
  await tab.send("Emulation.setEmulatedMedia", {
    features: [{ name: "prefers-reduced-motion", value: "reduce" }],
  })
  await tab.open()
  await look(tab, "A new game")
  for (const care of ["Feed", "Play", "Cuddle", "Do nothing", "Feed", "Tuck in"]) {
    await tab.press(care, "Next")
  }

  await look(tab, "An adoption")
  await tab.press("Start the day", "Call the sitter")
  await look(tab, "Make-believe")
  await stage_muddles(tab)
  await look(tab, "The last scene used")
  for (const day of [3, 4]) {
    await tab.press("Lights out", "Start the day", "Call the sitter")
    await look(tab, `Make-believe on day ${day}`)
    await stage_muddles(tab)
  }

  await tab.press("Lights out")
  await look(tab, "A moment, with the clock")
  await tab.press("Call the sitter")
  await look(tab, "The win")
  await tab.press("Keep playing", "Start over")
  await look(tab, "Start over")
  await tab.press("Cancel")
  await give(tab, "Do nothing")
  await look(tab, "A round")
  await tab.press("Rescues")
  await look(tab, "The rescues")
  await tab.press("Never a dull moment")
  await look(tab, "A rescue")
  await tab.press("24 memories")
  await look(tab, "The memories")
  await tab.press("Close")
  await give(tab, "Do nothing")
  await look(tab, "A rescue's round")
  await tab.press("Next")
  await tab.run(() => document.querySelector(".charm").dispatchEvent(new Event("click", { bubbles: true })))
  await look(tab, "Why?")
  await tab.run(() => { Storage.prototype.setItem = () => { throw new Error("full") } })
  await tab.press("Close", "Feed")
  await look(tab, "The notice of a failed save")
  await tab.press("Dismiss")
})

for (const problem of problems) console.error(problem)
process.exitCode = problems.length ? 1 : 0
