// Opens the built site in Chromium, for what a page test can't arrange. Each script in this folder
// calls `test` for its cases.
import { spawn, spawnSync } from "node:child_process"
import { mkdtempSync, readFileSync, writeFileSync } from "node:fs"
import { rm } from "node:fs/promises"
import { createServer } from "node:http"
import { tmpdir } from "node:os"
import { extname, join } from "node:path"
import { setTimeout as sleep } from "node:timers/promises"
import { isDeepStrictEqual } from "node:util"

const { CHROME_PATH, CHROME, SITE, SKIP_FILE } = process.env
const program = [CHROME_PATH, CHROME, "chromium", "chromium-browser", "google-chrome"]
  .find(name => name && spawnSync(name, ["--version"]).status === 0)
if (!program) {
  writeFileSync(SKIP_FILE, "Chromium wasn't found.")
  process.exit(0)
}

const usualFlags = ["--headless", "--no-sandbox", "--remote-debugging-pipe"]
const types = { ".html": "text/html", ".js": "text/javascript", ".svg": "image/svg+xml" }

// Serves each path's file as `read` gives it, and returns the server's origin.
export async function serve(read) {
  const server = createServer((request, response) => {
    const path = new URL(request.url, "http://site").pathname.replace(/\/$/, "/index.html")
    try {
      const body = read(path)
      response.setHeader("content-type", types[extname(path)] ?? "text/plain").end(body)
    } catch {
      response.writeHead(404).end()
    }
  })
  await new Promise(resolve => server.listen(0, "127.0.0.1", resolve).unref())
  return `http://127.0.0.1:${server.address().port}`
}

const origin = await serve(path => readFileSync(join(SITE, path)))

// Runs `steps` with the one tab of a fresh browser, which is started with these flags.
export async function test(title, flags, steps) {
  const profile = mkdtempSync(join(tmpdir(), "wagons-"))
  const browser = spawn(program, [...usualFlags, `--user-data-dir=${profile}`, ...flags], {
    stdio: ["ignore", "ignore", "ignore", "pipe", "pipe"],
  })
  const ended = new Promise(resolve => browser.on("exit", resolve))
  const tab = new Tab(browser)
  try {
    await tab.open()
    await steps(tab)
    console.log(`ok: ${title}`)
  } catch (error) {
    console.log(`failed: ${title}\n  ${error.message}`)
    process.exitCode = 1
  }

  browser.kill()
  await ended

  // Its helpers may still be writing.
  await rm(profile, { recursive: true, force: true, maxRetries: 20 })
}

// Waits for `ask` to give the expected answer. It may fail meanwhile, as when a page loads.
export async function becomes(ask, expected, seconds = 20) {
  const deadline = Date.now() + seconds * 1000
  for (;;) {
    const answer = await ask().catch(error => error.message)
    if (isDeepStrictEqual(answer, expected)) return
    if (Date.now() > deadline) {
      throw Error(`expected ${JSON.stringify(expected)}, but got ${JSON.stringify(answer)}`)
    }

    await sleep(50)
  }
}

class Tab {
  #browser
  #session
  #calls = 0
  #waiting = new Map()

  constructor(browser) {
    this.#browser = browser
    let unread = ""
    browser.stdio[4].setEncoding("utf8").on("data", text => {
      const messages = (unread + text).split("\0")
      unread = messages.pop()
      for (const message of messages.map(JSON.parse)) this.#waiting.get(message.id)?.(message)
    })
  }

  // Makes a call of the DevTools protocol.
  async send(method, params = {}) {
    const id = ++this.#calls
    const sessionId = method.startsWith("Browser.") ? undefined : this.#session
    this.#browser.stdio[3].write(JSON.stringify({ id, method, params, sessionId }) + "\0")
    const { result, error } = await Promise.race([
      new Promise(resolve => this.#waiting.set(id, resolve)),
      sleep(60_000, { error: { message: "no answer" } }, { ref: false }),
    ])
    if (error) throw Error(`${method}: ${error.message}`)
    return result
  }

  async open() {
    const { targetId } = await this.send("Target.createTarget", { url: "about:blank" })
    const { sessionId } = await this.send("Target.attachToTarget", { targetId, flatten: true })
    this.#session = sessionId
    await this.resize(1280, 800)
  }

  resize(width, height) {
    const screen = { width, height, deviceScaleFactor: 1, mobile: false }
    return this.send("Emulation.setDeviceMetricsOverride", screen)
  }

  // Calls a function in the page.
  async run(code, ...values) {
    const { result, exceptionDetails } = await this.send("Runtime.evaluate", {
      expression: `(${code})(...${JSON.stringify(values)})`,
      awaitPromise: true,
      returnByValue: true,
    })
    if (exceptionDetails) throw Error(exceptionDetails.exception.description)
    return result.value
  }

  // Goes there as the address bar does.
  async visit(address) {
    const url = new URL(address, origin).href
    await this.send("Page.navigate", { url, transitionType: "typed" })
    await becomes(() => this.run(() => document.querySelector("h1") !== null), true)
  }

  async reload() {
    await this.run(() => { window.isOld = true })
    await this.send("Page.reload")
    await becomes(() => this.run(() => !window.isOld && !!document.querySelector("h1")), true)
  }

  texts(selector) {
    const read = it => [...document.querySelectorAll(it)].map(found => found.textContent.trim())
    return this.run(read, selector)
  }

  // Clicks the button or the field that has this name.
  async click(name) {
    const find = wanted => {
      const found = [...document.querySelectorAll("button, input")]
        .findLast(it => (it.ariaLabel ?? it.textContent.trim()) === wanted)
      found.scrollIntoView({ block: "nearest" })
      const { x, y, width, height } = found.getBoundingClientRect()
      return { x: x + width / 2, y: y + height / 2 }
    }

    // The page ignores a press that might be half of a double click, and dialogs take time to open.
    await sleep(600)
    await becomes(() => this.run(find, name).then(() => name), name)
    const point = await this.run(find, name)
    for (const type of ["mousePressed", "mouseReleased"]) {
      await this.send("Input.dispatchMouseEvent", { type, ...point, button: "left", clickCount: 1 })
    }
  }
}
