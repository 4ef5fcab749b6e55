// Drives the built site in Chromium, for what a page test can't set up.
import { spawn } from "node:child_process"
import fs from "node:fs"
import http from "node:http"
import os from "node:os"
import path from "node:path"
import { setTimeout as sleep } from "node:timers/promises"

const content_types = { ".html": "text/html", ".js": "text/javascript", ".css": "text/css" }

// Serves the site, and an empty page at any other address.
async function serve() {
  const server = http.createServer((request, response) => {
    const file = path.join(process.env.SITE, request.url == "/" ? "index.html" : request.url)
    response.setHeader("content-type", content_types[path.extname(file)] ?? "text/html")
    response.end(fs.existsSync(file) ? fs.readFileSync(file) : "")
  })
  await new Promise(resolve => server.listen(0, "127.0.0.1", resolve))
  return server
}

// Runs `steps` in a browser with a new profile, and gives it a function that opens a tab.
export async function with_browser(steps, preferences = {}) {
  const server = await serve()
  const profile = fs.mkdtempSync(path.join(os.tmpdir(), "pets-pet-"))
  fs.mkdirSync(path.join(profile, "Default"))
  fs.writeFileSync(path.join(profile, "Default", "Preferences"), JSON.stringify(preferences))

  const flags = ["--headless", "--remote-debugging-pipe", `--user-data-dir=${profile}`]
  if (process.getuid() == 0) flags.push("--no-sandbox")
  const browser = spawn(process.env.CHROME_PATH ?? process.env.CHROME ?? "chromium", flags, {
    stdio: ["ignore", "ignore", "ignore", "pipe", "pipe"],
    detached: true,
    timeout: 600_000,
  })
  const ended = new Promise(resolve => browser.on("exit", resolve))
  const send = connect(browser)
  try {
    const origin = `http://127.0.0.1:${server.address().port}`
    await Promise.race([
      steps(() => open_tab(send, origin)),
      ended.then(() => Promise.reject(new Error("Chromium has gone"))),
    ])
  } finally {
    // This ends its helpers too, which would go on writing to the profile.
    process.kill(-browser.pid, "SIGKILL")
    await ended
    server.close()
    await fs.promises.rm(profile, { recursive: true, force: true, maxRetries: 10 })
  }
}

// Returns a function that sends a command of the DevTools protocol, and waits for its answer.
function connect(browser) {
  const waiting = new Map()
  let last_id = 0, unread = ""
  browser.stdio[4].setEncoding("utf8").on("data", text => {
    const messages = (unread + text).split("\0")
    unread = messages.pop()
    for (const message of messages.map(it => JSON.parse(it))) waiting.get(message.id)?.(message)
  })

  return (method, params = {}, sessionId) => new Promise((resolve, reject) => {
    waiting.set(++last_id, ({ result, error }) => error ? reject(error) : resolve(result))
    browser.stdio[3].write(JSON.stringify({ id: last_id, method, params, sessionId }) + "\0")
  })
}

async function open_tab(send, origin) {
  const { targetId } = await send("Target.createTarget", { url: "about:blank", newWindow: true })
  const { sessionId } = await send("Target.attachToTarget", { targetId, flatten: true })
  const tab = {
    send: (method, params) => send(method, params, sessionId),

    // Calls a function in the page.
    async run(code, ...values) {
      const expression = `(${code})(...${JSON.stringify(values)})`
      const { result, exceptionDetails } = await tab.send("Runtime.evaluate", {
        expression, returnByValue: true, awaitPromise: true,
      })
      if (exceptionDetails) throw new Error(result.description)
      return result.value
    },

    async wait_for(code, ...values) {
      for (const start = Date.now(); !await tab.run(code, ...values); await sleep(20)) {
        if (Date.now() - start < 30_000) continue
        throw new Error(`Never true: (${code})(${values})\n${await tab.texts(".clock, .prompt, [role=alert]")}`)
      }
    },

    async visit(address) {
      await tab.send("Page.navigate", { url: origin + address })
      await tab.wait_for(at => location.pathname == at && document.readyState == "complete", address)
    },

    // Opens the page, and waits until it can save. It reads a file first, from a second database.
    async open() {
      await tab.visit("/")
      await tab.wait_for(async () => (await indexedDB.databases()).length >= 2)
      await sleep(1000)
    },

    texts: selector => tab.run(
      selector => [...document.querySelectorAll(selector)].map(it => it.textContent.trim()),
      selector,
    ),

    // Presses each button in turn, once it's there.
    async press(...labels) {
      for (const label of labels) {
        await tab.wait_for(label => {
          const button = [...document.querySelectorAll("button:enabled")].findLast(it => {
            return [it.textContent.trim(), it.ariaLabel].includes(label)
          })
          button?.click()
          return button != null
        }, label)
      }
    },
  }

  await tab.send("Page.enable")
  await tab.send("Emulation.setFocusEmulationEnabled", { enabled: true })
  return tab
}
