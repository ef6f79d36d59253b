// Drives the built site in Chromium, for what a page test can't give it: a finger that has a width,
// forced colors, and the browser's own rule on when sound may begin.
import { spawn } from "node:child_process"
import { once } from "node:events"
import { mkdtemp, readFile, rm } from "node:fs/promises"
import { createServer } from "node:http"
import { tmpdir } from "node:os"
import { extname, join } from "node:path"
import { after } from "node:test"
import { setTimeout as sleep } from "node:timers/promises"

const types = { ".html": "text/html", ".js": "text/javascript", ".css": "text/css", ".svg": "image/svg+xml" }
const server = createServer(async (request, response) => {
  const path = new URL(request.url, "http://site").pathname.replace(/\/$/, "/index.html")
  const body = await readFile(join(process.env.SITE, path)).catch(() => null)
  response.writeHead(body ? 200 : 404, { "content-type": types[extname(path)] ?? "text/plain" }).end(body)
})
await once(server.listen(0, "127.0.0.1"), "listening")

const profile = await mkdtemp(join(tmpdir(), "washer-"))
const flags = ["--headless", "--remote-debugging-pipe", `--user-data-dir=${profile}`]
if (process.getuid() === 0) flags.push("--no-sandbox") // Root can't have Chromium's sandbox.
const chromium = spawn(process.env.CHROME_PATH ?? "chromium", flags, {
  stdio: ["ignore", "ignore", "ignore", "pipe", "pipe"],
})

after(async () => {
  server.close()
  send("Browser.close")
  await once(chromium, "exit")
  await rm(profile, { recursive: true, maxRetries: 10 })
})

const awaited = new Map()
let lastId = 0
let unread = ""
chromium.stdio[4].setEncoding("utf8").on("data", text => {
  const messages = (unread + text).split("\0")
  unread = messages.pop()
  for (const { id, result, error } of messages.map(message => JSON.parse(message))) {
    if (error) awaited.get(id).reject(new Error(error.message))
    else awaited.get(id)?.resolve(result)
  }
})

function send(method, params = {}, sessionId = undefined) {
  const id = ++lastId
  chromium.stdio[3].write(JSON.stringify({ id, method, params, sessionId }) + "\0")
  return new Promise((resolve, reject) => awaited.set(id, { resolve, reject }))
}

// The page gets a frame only when a test asks for one, so a race goes alike on any machine.
function holdFrames() {
  let now = 0
  let lastId = 0
  const callbacks = new Map()
  window.requestAnimationFrame = callback => (callbacks.set(++lastId, callback), lastId)
  window.cancelAnimationFrame = id => callbacks.delete(id)
  window.playFrame = async ms => {
    now += ms
    for (const [id, callback] of [...callbacks]) if (callbacks.delete(id)) callback(now)
    await new Promise(resolve => setTimeout(resolve))
  }
}

const keyCodes = { ArrowLeft: 37, ArrowUp: 38, ArrowRight: 39, ArrowDown: 40, " ": 32, p: 80, r: 82 }

// Opens a fresh page, which is closed when `test` ends. Any window but 1280 by 800 has a touch screen.
export async function openGame(test, width, height) {
  const { browserContextId } = await send("Target.createBrowserContext")
  test.after(() => send("Target.disposeBrowserContext", { browserContextId }))
  const { targetId } = await send("Target.createTarget", { url: "about:blank", browserContextId })
  const { sessionId } = await send("Target.attachToTarget", { targetId, flatten: true })
  const page = new Page(sessionId)
  const mobile = width !== 1280
  await page.send("Page.enable")
  await page.send("Emulation.setDeviceMetricsOverride", { width, height, mobile, deviceScaleFactor: 1 })
  await page.send("Emulation.setTouchEmulationEnabled", { enabled: mobile, maxTouchPoints: 5 })
  await page.send("Page.addScriptToEvaluateOnNewDocument", { source: `(${holdFrames})()` })
  await page.send("Page.navigate", { url: `http://127.0.0.1:${server.address().port}/` })
  await page.waitFor("#scene")
  await page.play(0.2)
  return page
}

class Page {
  constructor(sessionId) {
    this.send = (method, params) => send(method, params, sessionId)
  }

  // Calls `code` in the page.
  async run(code, ...values) {
    const expression = `(${code})(...${JSON.stringify(values)})`
    const reply = await this.send("Runtime.evaluate", { expression, awaitPromise: true, returnByValue: true })
    if (reply.exceptionDetails) throw new Error(reply.exceptionDetails.exception.description)
    return reply.result.value
  }

  async waitFor(selector) {
    for (let tries = 0; tries < 600; tries++) {
      if (await this.run(selector => document.querySelector(selector) !== null, selector)) return
      await sleep(50)
    }

    throw new Error(`${selector} never came`)
  }

  text(selector) {
    return this.run(selector => document.querySelector(selector)?.textContent, selector)
  }

  // Where each match is, from the window's corner, once nothing is fading or sliding.
  async boxes(selector) {
    await this.run(() => document.getAnimations().forEach(animation => animation.finish()))
    return this.run(
      selector => [...document.querySelectorAll(selector)].map(it => it.getBoundingClientRect().toJSON()),
      selector,
    )
  }

  // The colors that the player sees in a box, row by row, at four to a pixel each way.
  async picture({ x, y, width, height }) {
    const { data } = await this.send("Page.captureScreenshot", { clip: { x, y, width, height, scale: 4 } })
    return this.run(async data => {
      const bitmap = await createImageBitmap(new Blob([Uint8Array.from(atob(data), it => it.charCodeAt(0))]))
      const pen = new OffscreenCanvas(bitmap.width, bitmap.height).getContext("2d")
      pen.drawImage(bitmap, 0, 0)
      const words = new Uint32Array(pen.getImageData(0, 0, bitmap.width, bitmap.height).data.buffer)
      return [...words].map(word => "#" + [0, 8, 16].map(at => (word >> at & 255).toString(16).padStart(2, "0")).join(""))
    }, data)
  }

  async colorAt(x, y) {
    const colors = await this.picture({ x: Math.floor(x), y: Math.floor(y), width: 1, height: 1 })
    return colors[10]
  }

  // Plays ten frames for each second.
  async play(seconds) {
    for (let left = Math.round(seconds * 1000); left > 0; left -= 100) {
      await this.run(ms => playFrame(ms), Math.min(left, 100))
    }
  }

  // With no time, it's a tap of the key.
  async hold(key, seconds = 0) {
    const event = { key, windowsVirtualKeyCode: keyCodes[key] }
    await this.send("Input.dispatchKeyEvent", { type: "keyDown", ...event })
    await this.run(() => playFrame(0)) // A race counts its time from its first frame.
    await this.play(seconds)
    await this.send("Input.dispatchKeyEvent", { type: "keyUp", ...event })
  }

  async tap(x, y, radius = 1) {
    const touchPoints = [{ x, y, radiusX: radius, radiusY: radius }]
    await this.send("Input.dispatchTouchEvent", { type: "touchStart", touchPoints })
    await this.send("Input.dispatchTouchEvent", { type: "touchEnd", touchPoints: [] })
    await this.run(() => playFrame(0))
  }

  async tapOn(selector, radius = 1) {
    const [{ x, y, width, height }] = await this.boxes(selector)
    await this.tap(x + width / 2, y + height / 2, radius)
  }
}
