// Opens the built page in Chromium, for what a page test can't do: hear the sound, keep time to a
// fraction of a millisecond, change the keyboard's layout, click twice slowly, swipe, read the
// canvas's words or a style's colors, tap through all of the music, or run a worker.
import { spawn } from "node:child_process"
import { once } from "node:events"
import { mkdtempSync, readFileSync, rmSync } from "node:fs"
import { createServer } from "node:http"
import { tmpdir } from "node:os"
import { extname, join } from "node:path"
import { after, afterEach } from "node:test"

// This runs in the page, ahead of its own script. Time then stands still between calls of `pass`.
function rig() {
  let now = 1000, lastFrame = now, waiting = []
  const rig = window.rig = { frameRate: 60, isAudioAsleep: false, tones: [] }
  performance.now = () => now
  Object.defineProperty(Event.prototype, "timeStamp", { get: () => now })
  window.requestAnimationFrame = callback => waiting.push(callback)
  rig.pass = async milliseconds => {
    const end = now + milliseconds
    while (lastFrame + 1000 / rig.frameRate <= end) {
      now = lastFrame = Math.max(now, lastFrame + 1000 / rig.frameRate)
      for (const callback of waiting.splice(0)) callback(now)
      await scheduler.yield()
    }

    now = end
  }

  // Page tests look at the picture, and painting it here would only be slow.
  HTMLCanvasElement.prototype.getContext = () => null

  Object.defineProperties(BaseAudioContext.prototype, {
    currentTime: { get: () => now / 1000 },
    state: { get: () => rig.isAudioAsleep ? "suspended" : "running" },
  })

  AudioParam.prototype.setValueAtTime = function (value) { this.first = value }
  AudioScheduledSourceNode.prototype.stop = () => {}
  AudioBufferSourceNode.prototype.start = () => {}
  OscillatorNode.prototype.start = function (seconds) {
    rig.tones.push({ pitch: this.frequency.first, start: Math.max(1000 * seconds, now) })
  }
}

const types = { ".html": "text/html", ".js": "text/javascript", ".css": "text/css" }
const server = createServer((request, response) => {
  const file = request.url === "/" ? "index.html" : request.url
  try {
    const body = readFileSync(join(process.env.SITE, file))
    response.writeHead(200, { "content-type": types[extname(file)] ?? "text/plain" }).end(body)
  } catch {
    response.writeHead(404).end()
  }
})

await once(server.listen(0, "127.0.0.1"), "listening")

const profile = mkdtempSync(join(tmpdir(), "lion-"))
const chromium = spawn(
  process.env.CHROME_PATH ?? process.env.CHROME ?? "chromium",
  [
    "--headless", "--mute-audio", "--remote-debugging-pipe", `--user-data-dir=${profile}`,
    ...process.env.STET_NO_BROWSER_SANDBOX === "1" ? ["--no-sandbox"] : [],
  ],
  { stdio: ["ignore", "ignore", "ignore", "pipe", "pipe"] },
)

after(async () => {
  send("Browser.close")
  await once(chromium, "close")
  server.close()
  rmSync(profile, { recursive: true, force: true, maxRetries: 5 })
})

const replies = []
let unread = ""
chromium.stdio[4].setEncoding("utf8").on("data", text => {
  const messages = (unread + text).split("\0")
  unread = messages.pop()
  for (const message of messages.map(it => JSON.parse(it))) replies[message.id]?.(message)
})

async function send(method, params = {}, sessionId) {
  chromium.stdio[3].write(JSON.stringify({ id: replies.length, method, params, sessionId }) + "\0")
  const { result, error } = await new Promise(resolve => replies.push(resolve))
  if (error) throw new Error(`${method}: ${error.message}`)
  return result
}

const contexts = []
afterEach(async () => {
  for (const browserContextId of contexts.splice(0)) await send("Target.disposeBrowserContext", { browserContextId })
})

// Each page has storage of its own.
export async function openPage() {
  const { browserContextId } = await send("Target.createBrowserContext")
  contexts.push(browserContextId)
  const { targetId } = await send("Target.createTarget", { url: "about:blank", browserContextId })
  const { sessionId } = await send("Target.attachToTarget", { targetId, flatten: true })
  const page = new Page(sessionId)
  await page.send("Page.enable")
  await page.send("Page.addScriptToEvaluateOnNewDocument", { source: `(${rig})()` })
  await page.send("Emulation.setFocusEmulationEnabled", { enabled: true })
  await page.send("Emulation.setDeviceMetricsOverride", {
    width: 1280, height: 800, deviceScaleFactor: 1, mobile: false,
  })

  await page.load()
  return page
}

export const middleOf = box => ({ x: box.x + box.width / 2, y: box.y + box.height / 2 })

class Page {
  constructor(session) { this.send = (method, params) => send(method, params, session) }

  async load() {
    await this.send("Page.navigate", { url: `http://127.0.0.1:${server.address().port}/` })
    await this.run(async () => {
      while (!document.querySelector("canvas")) await new Promise(resolve => setTimeout(resolve, 10))
    })
  }

  async becomePhone(width, height) {
    await this.send("Emulation.setTouchEmulationEnabled", { enabled: true })
    await this.send("Emulation.setDeviceMetricsOverride", { width, height, deviceScaleFactor: 1, mobile: true })
  }

  // Calls the function in the page.
  async run(code, ...values) {
    const { result, exceptionDetails } = await this.send("Runtime.evaluate", {
      expression: `(${code})(...${JSON.stringify(values)})`, awaitPromise: true, returnByValue: true,
    })

    if (exceptionDetails) throw new Error(result.description)
    return result.value
  }

  now() { return this.run(() => performance.now()) }
  wait(milliseconds) { return this.run(it => rig.pass(it), milliseconds) }
  set(settings) { return this.run(it => { Object.assign(rig, it) }, settings) }
  text(selector) { return this.run(it => document.querySelector(it)?.textContent, selector) }
  focus(selector) { return this.run(it => document.querySelector(it).focus(), selector) }
  boxOf(selector) { return this.run(it => document.querySelector(it).getBoundingClientRect().toJSON(), selector) }

  // The middle of the control that has that label.
  async placeOf(label) {
    return middleOf(await this.run(label => [...document.querySelectorAll("button, label")]
      .findLast(it => (it.ariaLabel ?? it.textContent) === label)
      .getBoundingClientRect().toJSON(), label))
  }

  // Presses that spot with a "finger" or a "mouse". Only a mouse counts its clicks. Returns a
  // function that lets go.
  async hold(device, spot, clickCount = 1) {
    const [method, down, up] = device === "finger"
      ? ["Input.dispatchTouchEvent", { type: "touchStart", touchPoints: [spot] }, { type: "touchEnd", touchPoints: [] }]
      : ["Input.dispatchMouseEvent", ...["mousePressed", "mouseReleased"].map(type => ({ type, ...spot, button: "left", clickCount }))]
    await this.send(method, down)
    return () => this.send(method, up)
  }

  async pressAt(device, spot, clickCount) {
    const letGo = await this.hold(device, spot, clickCount)
    await letGo()
  }

  async click(label) { await this.pressAt("mouse", await this.placeOf(label)) }

  async press(key, code = key) {
    for (const type of ["keyDown", "keyUp"]) await this.send("Input.dispatchKeyEvent", { type, key, code })
  }

  slide(label, value) {
    return this.run((label, value) => {
      const slider = document.querySelector(`input[aria-label="${label}"]`)
      slider.value = value
      slider.dispatchEvent(new Event("input", { bubbles: true }))
    }, label, value)
  }

  // When each tone of that pitch starts, in milliseconds from a time that `now` gave.
  async starts(pitch, from) {
    const tones = await this.run(() => rig.tones)
    return tones.filter(it => it.pitch === pitch && it.start >= from - 0.001).map(it => it.start - from)
  }
}
