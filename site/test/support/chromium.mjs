// Drives the built site in a real Chromium, for what a page test can't ask of the browser.
import { spawn } from "node:child_process"
import { once } from "node:events"
import { mkdtemp, readFile, rm } from "node:fs/promises"
import { createServer } from "node:http"
import { tmpdir } from "node:os"
import { extname, join } from "node:path"
import { setTimeout as sleep } from "node:timers/promises"

const contentTypes = { ".html": "text/html", ".js": "text/javascript", ".svg": "image/svg+xml" }

// Opens a new game in a browser of its own, and ends that browser once `play` is over.
export async function withGame({ width, height, flags = [] }, play) {
  const server = await serveSite()
  const profile = await mkdtemp(join(tmpdir(), "balloon-post-"))
  const browser = spawn(
    process.env.CHROME_PATH ?? process.env.CHROME ?? "chromium",
    ["--headless", "--no-sandbox", "--remote-debugging-pipe", `--user-data-dir=${profile}`, ...flags],
    { stdio: ["ignore", "ignore", "ignore", "pipe", "pipe"], timeout: 500_000 },
  )
  const ended = once(browser, "exit")
  try {
    const send = connect(browser)
    const { targetId } = await send("Target.createTarget", { url: "about:blank" })
    const { sessionId } = await send("Target.attachToTarget", { targetId, flatten: true })
    const tab = new Tab((method, params) => send(method, params, sessionId))
    await tab.send("Emulation.setDeviceMetricsOverride", { width, height, deviceScaleFactor: 1, mobile: false })
    await tab.send("Page.navigate", { url: `http://127.0.0.1:${server.address().port}/` })
    await tab.until(() => document.querySelector("canvas")?.width > 300)
    await play(tab, send)
  } finally {
    browser.kill()
    await ended
    server.close()
    await rm(profile, { recursive: true, force: true, maxRetries: 10 })
  }
}

async function serveSite() {
  const server = createServer(async (request, response) => {
    const file = join(process.env.SITE, request.url === "/" ? "index.html" : request.url)
    const body = await readFile(file).catch(() => null)
    response.writeHead(body ? 200 : 404, { "content-type": contentTypes[extname(file)] ?? "text/plain" })
    response.end(body)
  })
  await once(server.listen(0, "127.0.0.1"), "listening")
  return server
}

// Returns a function that sends a DevTools command, and gives its result.
function connect(browser) {
  const waiting = new Map()
  let lastId = 0, unread = ""
  browser.stdio[4].setEncoding("utf8").on("data", text => {
    const messages = (unread + text).split("\0")
    unread = messages.pop()
    for (const { id, result, error } of messages.map(message => JSON.parse(message))) {
      if (error) waiting.get(id)?.reject(new Error(error.message))
      else waiting.get(id)?.resolve(result)
      waiting.delete(id)
    }
  })
  browser.on("exit", () => waiting.forEach(call => call.reject(new Error("Chromium has ended"))))
  return (method, params = {}, sessionId) => new Promise((resolve, reject) => {
    waiting.set(++lastId, { resolve, reject })
    browser.stdio[3].write(JSON.stringify({ id: lastId, method, params, sessionId }) + "\0")
  })
}

class Tab {
  constructor(send) { this.send = send }

  // Calls a function in the page. It can use nothing from here but its arguments.
  async run(code, ...args) {
    const expression = `(${code})(...${JSON.stringify(args)})`
    const reply = await this.send("Runtime.evaluate", { expression, awaitPromise: true, returnByValue: true })
    if (reply.exceptionDetails) throw new Error(reply.exceptionDetails.exception.description)
    return reply.result.value
  }

  async until(condition) {
    const deadline = Date.now() + 60_000

    // A call can fail while the page is loading.
    while (!await this.run(condition).catch(() => false)) {
      if (Date.now() > deadline) throw new Error(`this never came true: ${condition}`)
      await sleep(50)
    }
  }

  async press(label) {
    await this.run(label => {
      const buttons = [...document.querySelectorAll("button")]
      buttons.find(button => (button.ariaLabel ?? button.textContent.trim()) === label).click()
    }, label)
  }

  async setBalloon(meters, lift, parachute) {
    for (const setting of [["Let go at", meters / 300], ["Lift", lift], ["Parachute", parachute]]) {
      await this.run((name, value) => {
        const slider = document.querySelector(`[aria-label="${name}"]`)
        slider.value = value
        for (const type of ["input", "change"]) slider.dispatchEvent(new Event(type, { bubbles: true }))
      }, ...setting)
    }
  }

  async sendParcel(village, meters, lift, parachute) {
    await this.press(`Mail for ${village}`)
    await this.setBalloon(meters, lift, parachute)
    await this.press(`Release for ${village}`)
    await this.until(() => document.querySelector(".release")?.textContent !== "In the air…")
  }

  // What's on the screen, as [red, green, blue], at each of these [x, y] in the window.
  async colorsAt(points) {
    const { data } = await this.send("Page.captureScreenshot")
    return this.run(async (png, points) => {
      const picture = await createImageBitmap(new Blob([Uint8Array.from(atob(png), it => it.charCodeAt(0))]))
      const pen = new OffscreenCanvas(picture.width, picture.height).getContext("2d", { willReadFrequently: true })
      pen.drawImage(picture, 0, 0)
      return points.map(([x, y]) => [...pen.getImageData(x, y, 1, 1).data.slice(0, 3)])
    }, data, points)
  }

  boxes(selector) {
    return this.run(
      selector => [...document.querySelectorAll(selector)].map(it => it.getBoundingClientRect().toJSON()),
      selector,
    )
  }

  async openSave(logbook) {
    await this.run(text => {
      localStorage.logbook = text
      window.isOld = true
    }, JSON.stringify(logbook))
    await this.send("Page.reload")
    await this.until(() => !window.isOld && document.querySelector("canvas")?.width > 300)
  }
}
