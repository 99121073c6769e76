// Opens the built site in Chromium, with what test_tabs can't set: a phone's viewport, the browser's
// font size, and forced colors.
import { spawn } from "node:child_process"
import { once } from "node:events"
import { mkdtempSync, readFile, rmSync } from "node:fs"
import { createServer } from "node:http"
import { tmpdir } from "node:os"
import { extname, join } from "node:path"
import { after } from "node:test"

const types = { ".html": "text/html", ".js": "text/javascript", ".css": "text/css", ".svg": "image/svg+xml" }

const server = createServer((request, response) => {
  const path = new URL(request.url, "http://site").pathname.replace(/\/$/, "/index.html")
  readFile(join(process.env.SITE, path), (error, body) => {
    response.writeHead(error ? 404 : 200, { "content-type": types[extname(path)] ?? "text/plain" }).end(body)
  })
})
await once(server.listen(0, "127.0.0.1"), "listening")
const address = `http://127.0.0.1:${server.address().port}`

const profile = mkdtempSync(join(tmpdir(), "dolls-"))
const flags = ["--headless", "--remote-debugging-pipe", `--user-data-dir=${profile}`]
if (process.env.STET_NO_BROWSER_SANDBOX) flags.push("--no-sandbox")
const chromium = spawn(process.env.CHROME_PATH ?? "chromium", flags, { stdio: ["ignore", "ignore", "ignore", "pipe", "pipe"] })

after(async () => {
  server.close()
  send("Browser.close")
  await once(chromium, "exit")
  rmSync(profile, { recursive: true, maxRetries: 5 })
})

// Each message is JSON, and ends with a zero byte. An answer goes by its id, and an event by its name.
const listeners = new Map()
const next = key => new Promise(resolve => listeners.set(key, resolve))
let unread = "", lastId = 0

chromium.stdio[4].setEncoding("utf8").on("data", text => {
  const messages = (unread + text).split("\0")
  unread = messages.pop()
  for (const message of messages.map(each => JSON.parse(each))) {
    const key = message.id ?? `${message.sessionId} ${message.method}`
    listeners.get(key)?.(message)
    listeners.delete(key)
  }
})

async function send(method, params, sessionId) {
  chromium.stdio[3].write(JSON.stringify({ id: ++lastId, method, params, sessionId }) + "\0")
  const { result, error } = await next(lastId)
  if (error) throw new Error(`${method}: ${error.message}`)
  return result
}

// Gives `steps` a tab with storage of its own. `theme` forces the colors, and is "dark" or "light".
export async function withTab({ theme, ...device }, steps) {
  const { browserContextId } = await send("Target.createBrowserContext")
  const { targetId } = await send("Target.createTarget", { url: "about:blank", browserContextId })
  const tab = new Tab((await send("Target.attachToTarget", { targetId, flatten: true })).sessionId)
  try {
    await tab.send("Page.enable")
    await tab.become(device)
    if (theme) {
      const features = [{ name: "forced-colors", value: "active" }, { name: "prefers-color-scheme", value: theme }]
      await tab.send("Emulation.setEmulatedMedia", { features })
    }

    await tab.load()
    return await steps(tab)
  } finally {
    await send("Target.disposeBrowserContext", { browserContextId })
  }
}

class Tab {
  constructor(session) { this.session = session }

  send(method, params) { return send(method, params, this.session) }

  async become({ width, height, font = 16, isPhone = false }) {
    this.device = { width, height, font, isPhone }
    await this.send("Emulation.setDeviceMetricsOverride", { width, height, deviceScaleFactor: 1, mobile: isPhone })
    await this.send("Emulation.setTouchEmulationEnabled", { enabled: isPhone })
    await this.send("Page.setFontSizes", { fontSizes: { standard: font } })
  }

  // Calls a function in the page, where it has nothing but its arguments.
  async run(code, ...args) {
    const expression = `(${code})(...${JSON.stringify(args)})`
    const { result, exceptionDetails } = await this.send("Runtime.evaluate", { expression, awaitPromise: true, returnByValue: true })
    if (exceptionDetails) throw new Error(result.description)
    return result.value
  }

  async load(command = "Page.navigate") {
    const loaded = next(`${this.session} Page.loadEventFired`)
    await this.send(command, { url: address })
    await loaded
    await this.run(async () => {
      while (!document.querySelector("main")) await new Promise(requestAnimationFrame)
    })
    await this.settle()
  }

  reload() { return this.load("Page.reload") }

  // Waits until the page has been drawn and scrolled, and nothing on it is on its way anywhere.
  settle() {
    return this.run(async () => {
      for (let frame = 0; frame < 3; frame++) await new Promise(requestAnimationFrame)
      const moving = document.getAnimations().filter(each => each.effect.getTiming().iterations !== Infinity)
      await Promise.allSettled(moving.map(each => each.finished))
    })
  }

  // Presses each of these buttons, too slowly for a double click. It scrolls only if it has to.
  async press(...labels) {
    for (const label of labels) {
      const point = await this.run(label => {
        const button = [...document.querySelectorAll("button:enabled")]
          .find(each => (each.ariaLabel ?? each.textContent.trim()) === label)
        if (!button) throw new Error(`"${label}" can't be pressed`)
        const middle = ({ x, y, width, height } = button.getBoundingClientRect()) => [x + width / 2, y + height / 2]
        if (!button.contains(document.elementFromPoint(...middle()))) button.scrollIntoView({ block: "center" })
        return { x: middle()[0] - visualViewport.offsetLeft, y: middle()[1] - visualViewport.offsetTop }
      }, label)

      if (this.device.isPhone) {
        await this.send("Input.dispatchTouchEvent", { type: "touchStart", touchPoints: [point] })
        await this.send("Input.dispatchTouchEvent", { type: "touchEnd", touchPoints: [] })
      } else {
        for (const type of ["mousePressed", "mouseReleased"]) {
          await this.send("Input.dispatchMouseEvent", { type, ...point, button: "left", clickCount: 1 })
        }
      }

      await this.run(() => new Promise(done => setTimeout(done, 600)))
      await this.settle()
    }
  }

  // How the words of each match are drawn on the screen: the color that's behind them, and their
  // contrast with it, from 1 to 21.
  async looksOf(selector) {
    const { width, height } = this.device, scale = 2
    const { data } = await this.send("Page.captureScreenshot", { clip: { x: 0, y: 0, width, height, scale } })
    return this.run(async (selector, data, scale) => {
      const picture = await createImageBitmap(new Blob([Uint8Array.from(atob(data), each => each.charCodeAt(0))]))
      const canvas = new OffscreenCanvas(picture.width, picture.height).getContext("2d", { willReadFrequently: true })
      canvas.drawImage(picture, 0, 0)
      const linear = value => value <= 10 ? value / 3295 : ((value / 255 + 0.055) / 1.055) ** 2.4
      const light = ([r, g, b]) => 0.2126 * linear(r) + 0.7152 * linear(g) + 0.0722 * linear(b) + 0.05

      return [...document.querySelectorAll(selector)].flatMap(element => {
        const words = [...element.childNodes].find(node => node instanceof Text && node.data.trim())
        if (!words || !element.checkVisibility()) return []
        const range = new Range()
        range.selectNode(words)
        const box = range.getClientRects()[0]
        const bytes = canvas.getImageData(box.x * scale, box.y * scale, box.width * scale, box.height * scale).data
        const pixels = Array.from({ length: bytes.length / 4 }, (_, at) => [...bytes.slice(4 * at, 4 * at + 3)])
          .sort((one, other) => light(one) - light(other))
        const behind = pixels[pixels.length >> 1]
        const contrast = Math.max(light(pixels.at(-1)) / light(behind), light(behind) / light(pixels[0]))
        return [{ words: words.data.trim(), behind, contrast }]
      })
    }, selector, data, scale)
  }

  texts(selector) {
    return this.run(selector => [...document.querySelectorAll(selector)].filter(each => each.checkVisibility()).map(each => each.textContent.trim()), selector)
  }
}
