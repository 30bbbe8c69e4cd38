// Drives the built site in a real Chromium that has a profile on disk, for what a page test can't
// do: kill the browser, or go Back to a page that it has kept alive.
import { spawn } from "node:child_process"
import { mkdtempSync, readFileSync, rmSync } from "node:fs"
import { createServer } from "node:http"
import { tmpdir } from "node:os"
import { extname, join } from "node:path"
import { setTimeout as sleep } from "node:timers/promises"

const types = { ".html": "text/html", ".js": "text/javascript", ".css": "text/css", ".svg": "image/svg+xml" }

function serve(folder) {
  const server = createServer((request, response) => {
    const path = new URL(request.url, "http://127.0.0.1").pathname.replace(/\/$/, "/index.html")
    try {
      const body = readFileSync(join(folder(), path))
      response.writeHead(200, { "content-type": types[extname(path)] ?? "text/plain" }).end(body)
    } catch {
      response.writeHead(404).end()
    }
  })

  return new Promise(done => server.listen(0, "127.0.0.1", () => done(server)))
}

export class Browser {
  site = process.env.SITE
  profile = mkdtempSync(join(tmpdir(), "three-rings-"))
  waiting = new Map()
  lastId = 0

  // Gives the steps a new browser, and clears up after them.
  static async use(steps) {
    const browser = new Browser()
    browser.server = await serve(() => browser.site)
    browser.origin = `http://127.0.0.1:${browser.server.address().port}`
    browser.start()
    try {
      await steps(browser)
    } finally {
      await browser.kill()
      browser.server.close()
      rmSync(browser.profile, { recursive: true, force: true, maxRetries: 10 })
    }
  }

  start() {
    const flags = ["--headless", "--no-sandbox", "--disable-gpu", "--mute-audio", "--no-first-run",
      "--disable-background-networking", "--remote-debugging-pipe", `--user-data-dir=${this.profile}`]
    this.process = spawn(process.env.CHROME_PATH ?? process.env.CHROME ?? "chromium", flags,
      { detached: true, stdio: ["ignore", "ignore", "ignore", "pipe", "pipe"] })
    this.exited = new Promise(done => this.process.on("exit", done))

    let unread = ""
    for (const pipe of this.process.stdio.slice(3)) pipe.on("error", () => {})
    this.process.stdio[4].setEncoding("utf8").on("data", text => {
      const messages = (unread + text).split("\0")
      unread = messages.pop()
      for (const message of messages.map(each => JSON.parse(each))) this.waiting.get(message.id)?.(message)
    })
  }

  // Kills all of this browser's processes at once. They're a group of their own.
  async kill() {
    process.kill(-this.process.pid, "SIGKILL")
    await this.exited
  }

  async forceQuit() {
    await this.kill()
    await sleep(300)
    this.start()
  }

  send(method, params = {}, sessionId = undefined) {
    const id = ++this.lastId
    this.process.stdio[3].write(JSON.stringify({ id, method, params, sessionId }) + "\0")
    return new Promise((done, fail) => {
      const timer = setTimeout(() => fail(new Error(`${method} got no answer`)), 60_000).unref()
      this.waiting.set(id, ({ result, error }) => {
        clearTimeout(timer)
        if (error) fail(new Error(`${method}: ${error.message}`)); else done(result)
      })
    })
  }

  async newTab() {
    const { targetId } = await this.send("Target.createTarget", { url: "about:blank" })
    const { sessionId } = await this.send("Target.attachToTarget", { targetId, flatten: true })
    const tab = new Tab(this, targetId, sessionId)
    await tab.send("Page.enable")
    await tab.send("Emulation.setDeviceMetricsOverride", { width: 1280, height: 800, deviceScaleFactor: 1, mobile: false })
    return tab
  }

  async open(address) {
    const tab = await this.newTab()
    await tab.visit(address)
    return tab
  }
}

class Tab {
  constructor(browser, targetId, sessionId) { Object.assign(this, { browser, targetId, sessionId }) }

  send(method, params) { return this.browser.send(method, params, this.sessionId) }

  // Calls the function in the page.
  async run(code, ...values) {
    const expression = `(${code})(...${JSON.stringify(values)})`
    const { result, exceptionDetails } = await this.send("Runtime.evaluate", { expression, awaitPromise: true, returnByValue: true })
    if (exceptionDetails) throw new Error(exceptionDetails.exception.description)
    return result.value
  }

  async until(code, ...values) {
    for (const end = Date.now() + 30_000; Date.now() < end; await sleep(20)) {
      if (await this.run(code, ...values).catch(() => false)) return
    }

    throw new Error(`This never came true: ${code} ${values}`)
  }

  // Gives true if the page that it comes to had been kept alive.
  async leaveBy(method, params) {
    await this.run(() => {
      window.isLeft = true
      addEventListener("pageshow", event => {
        if (event.persisted) Object.assign(window, { isLeft: false, wasKeptAlive: true })
      })
    })

    await this.send(method, params)
    await this.until(() => !window.isLeft && !!document.querySelector("main"))
    return this.run(() => window.wasKeptAlive === true)
  }

  visit(address) { return this.leaveBy("Page.navigate", { url: this.browser.origin + address }) }
  reload() { return this.leaveBy("Page.reload") }

  // Back is -1, and Forward is 1.
  async go(steps) {
    const { currentIndex, entries } = await this.send("Page.getNavigationHistory")
    return this.leaveBy("Page.navigateToHistoryEntry", { entryId: entries[currentIndex + steps].id })
  }

  async press(key) {
    for (const type of ["keyDown", "keyUp"]) await this.send("Input.dispatchKeyEvent", { type, key })
  }
}
