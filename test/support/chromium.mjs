// Serves the built site on the loopback address, and drives a Chromium that can be killed.
import assert from "node:assert/strict"
import { spawn } from "node:child_process"
import { once } from "node:events"
import { mkdtemp, readFile, rm } from "node:fs/promises"
import { createServer } from "node:http"
import { tmpdir } from "node:os"
import { extname, join } from "node:path"
import { setTimeout as sleep } from "node:timers/promises"

// Any script that imports this is ended if it hangs.
setTimeout(() => assert.fail("Chromium stopped answering"), 480_000).unref()

const types = { ".html": "text/html", ".js": "text/javascript", ".css": "text/css" }

// Calls `use` with a browser that has never had the page, and cleans up after it.
export async function withBrowser(use) {
  const server = createServer(async (request, response) => {
    const { pathname } = new URL(request.url, "http://127.0.0.1")
    const file = join(process.env.SITE, pathname === "/" ? "index.html" : pathname)
    const body = await readFile(file).catch(() => "")
    response.writeHead(200, { "content-type": types[extname(file)] ?? "text/plain" }).end(body)
  })
  await once(server.listen(0, "127.0.0.1"), "listening")
  const profile = await mkdtemp(join(tmpdir(), "dummy-"))
  const browser = new Browser(`http://127.0.0.1:${server.address().port}`, profile)
  try {
    await use(browser)
  } finally {
    await browser.kill()
    server.close()
    await rm(profile, { recursive: true, maxRetries: 5 })
  }
}

class Browser {
  #process = null
  #replies = new Map()
  #calls = 0

  constructor(origin, profile) {
    Object.assign(this, { origin, profile })
  }

  #start() {
    const program = process.env.CHROME ?? process.env.CHROME_PATH ?? "chromium"
    const flags = ["--headless", "--no-sandbox", "--remote-debugging-pipe", "--no-first-run"]
    this.#process = spawn(program, [...flags, `--user-data-dir=${this.profile}`], {
      detached: true,
      stdio: ["ignore", "ignore", "ignore", "pipe", "pipe"],
    })
    let rest = ""
    for (const pipe of this.#process.stdio.slice(3)) pipe.on("error", () => {})
    this.#process.stdio[4].setEncoding("utf8").on("data", chunk => {
      const messages = (rest + chunk).split("\0")
      rest = messages.pop()
      for (const message of messages.map(JSON.parse)) this.#replies.get(message.id)?.(message)
    })
  }

  async send(method, params = {}, sessionId) {
    if (!this.#process) this.#start()
    const id = ++this.#calls
    this.#process.stdio[3].write(JSON.stringify({ id, method, params, sessionId }) + "\0")
    const { result, error } = await new Promise(resolve => this.#replies.set(id, resolve))
    if (error) throw new Error(`${method}: ${error.message}`)
    return result
  }

  async open() {
    const { targetId } = await this.send("Target.createTarget", { url: "about:blank" })
    const { sessionId } = await this.send("Target.attachToTarget", { targetId, flatten: true })
    const tab = new Tab((method, params) => this.send(method, params, sessionId))
    await tab.send("Page.navigate", { url: this.origin })
    return tab
  }

  // Every process dies at once, with no chance to write anything.
  kill() {
    return this.#end(running => process.kill(-running.pid, "SIGKILL"))
  }

  quit() {
    return this.#end(() => void this.send("Browser.close"))
  }

  async #end(stop) {
    if (!this.#process) return
    const exit = once(this.#process, "exit")
    stop(this.#process)
    await exit
    this.#process = null
  }
}

class Tab {
  constructor(send) {
    this.send = send
  }

  // Calls a function in the page.
  async run(code, ...values) {
    const { result, exceptionDetails } = await this.send("Runtime.evaluate", {
      expression: `(${code})(...${JSON.stringify(values)})`,
      awaitPromise: true,
      returnByValue: true,
    })
    if (exceptionDetails) throw new Error(exceptionDetails.exception.description)
    return result.value
  }

  resize(width, height, { mobile = false } = {}) {
    return this.send("Emulation.setDeviceMetricsOverride", { width, height, deviceScaleFactor: 1, mobile })
  }

  // Older versions of the page saved the week in plain local storage. That's also the simplest way
  // to give this one a week: a tab that's opened next shows it, until the dummy is first changed.
  saveAsOlderVersion(text) {
    return this.run(text => localStorage.setItem("dummy", text), text)
  }

  box(selector) {
    return this.run(selector => document.querySelector(selector).getBoundingClientRect().toJSON(), selector)
  }

  texts(selector) {
    return this.run(selector => [...document.querySelectorAll(selector)]
      .map(element => element.innerText.replace(/\s+/g, " ")), selector)
  }

  async waitFor(selector) {
    for (let tries = 0; (await this.texts(selector)).length === 0; tries++) {
      if (tries === 1000) throw new Error(`${selector} never appeared`)
      await sleep(20)
    }
  }

  async click(selector) {
    await this.waitFor(selector)
    await this.run(selector => {
      document.querySelector(selector).focus()
      document.querySelector(selector).click()
    }, selector)
  }

  async fill(selector, value) {
    await this.waitFor(selector)
    await this.run((selector, value) => {
      const field = Object.assign(document.querySelector(selector), { value })
      for (const type of ["input", "change"]) field.dispatchEvent(new Event(type, { bubbles: true }))
    }, selector, value)
  }

  async press(key) {
    const text = { Enter: "\r", Escape: "" }[key] ?? key
    await this.send("Input.dispatchKeyEvent", { type: "keyDown", key, text })
    await this.send("Input.dispatchKeyEvent", { type: "keyUp", key })
  }
}
