// Drives the built site in Chromium by its DevTools, for what Stet's page tests can't do to it.
import { spawn, spawnSync } from "node:child_process"
import { once } from "node:events"
import { mkdtempSync, readFileSync, rmSync, writeFileSync } from "node:fs"
import { createServer } from "node:http"
import { tmpdir } from "node:os"
import { extname, join } from "node:path"
import { setTimeout as sleep } from "node:timers/promises"

const types = { ".html": "text/html", ".css": "text/css", ".js": "text/javascript" }

// This runs in the page, which then gets a frame only when the script gives it one.
function holdFrames() {
  let waiting = [], now = 0
  window.requestAnimationFrame = callback => waiting.push(callback)
  window.giveFrame = async milliseconds => {
    now += milliseconds
    for (const callback of waiting.splice(0)) callback(now)
    await new Promise(resolve => setTimeout(resolve))
  }
}

// This runs in the page too, since that can decode a picture. Gives red, green, blue and opacity.
async function decode(png) {
  const picture = await createImageBitmap(new Blob([Uint8Array.fromBase64(png)]))
  const { width, height } = picture
  const pen = new OffscreenCanvas(width, height).getContext("2d", { willReadFrequently: true })
  pen.drawImage(picture, 0, 0)
  return new Uint8Array(pen.getImageData(0, 0, width, height).data).toBase64()
}

async function serveSite() {
  const server = createServer((request, response) => {
    const path = new URL(request.url, "http://127.0.0.1").pathname.replace(/\/$/, "/index.html")
    try {
      const body = readFileSync(join(process.env.SITE, path))
      response.writeHead(200, { "content-type": types[extname(path)] ?? "" }).end(body)
    } catch {
      response.writeHead(404).end()
    }
  })

  await once(server.listen(0, "127.0.0.1"), "listening")
  return server
}

// Returns a function that sends a command, and waits for its answer.
function connect(chromium) {
  const pending = new Map()
  let lastId = 0, unread = ""
  chromium.stdio[4].setEncoding("utf8").on("data", text => {
    const messages = (unread + text).split("\0")
    unread = messages.pop()
    for (const message of messages.map(JSON.parse)) pending.get(message.id)?.(message)
  })

  return async (method, params = {}, sessionId) => {
    const id = ++lastId
    chromium.stdio[3].write(JSON.stringify({ id, method, params, sessionId }) + "\0")
    const answer = await new Promise(resolve => pending.set(id, resolve))
    if (answer.error) throw new Error(`${method}: ${answer.error.message}`)
    return answer.result
  }
}

// Gives `condition` a minute to come true.
export async function waitUntil(what, condition) {
  const deadline = Date.now() + 60_000
  while (!(await condition())) {
    if (Date.now() > deadline) throw new Error(`Gave up waiting until ${what}.`)
    await sleep(100)
  }
}

class Tab {
  constructor(send, session, origin) {
    this.sendToBrowser = send
    this.send = (method, params) => send(method, params, session)
    this.origin = origin
  }

  // Calls a function in the page.
  async call(code, ...values) {
    const { result, exceptionDetails } = await this.send("Runtime.evaluate", {
      expression: `(${code})(...${JSON.stringify(values)})`,
      awaitPromise: true,
      returnByValue: true,
    })

    if (exceptionDetails) throw new Error(exceptionDetails.exception.description)
    return result.value
  }

  async visit(path) {
    await this.send("Page.navigate", { url: this.origin + path })
    await waitUntil("the page loads", () => this.call(() => !!document.querySelector("#pool")))
    await this.play(0.25)
  }

  // Lets this much of the game go by, at four frames a second, and then draws it again.
  play(seconds) {
    return this.call(async frames => {
      for (let frame = 0; frame < frames; frame++) await giveFrame(250)
      await giveFrame(0)
    }, seconds * 4)
  }

  async click(label) {
    await this.call(label => {
      const buttons = [...document.querySelectorAll("button")]
      buttons.find(button => (button.ariaLabel ?? button.innerText) == label).click()
    }, label)

    await this.play(0)
  }

  // The place is in the pool's own units, from its middle.
  async tapPool(across, down) {
    const box = await this.call(() => document.querySelector("#pool").getBoundingClientRect().toJSON())
    const x = box.x + box.width * (0.5 + across / 800), y = box.y + box.height * (0.5 + down / 800)
    for (const type of ["mousePressed", "mouseReleased"]) {
      await this.send("Input.dispatchMouseEvent", { type, x, y, button: "left", clickCount: 1 })
    }

    await this.play(0)
  }

  texts(selector) {
    return this.call(
      selector => [...document.querySelectorAll(selector)].map(element => element.innerText),
      selector,
    )
  }

  // The window as a person sees it once any fade is over. `colorAt` gives red, green and blue.
  async look() {
    await this.call(() => document.getAnimations().forEach(animation => animation.finish()))
    const { data } = await this.send("Page.captureScreenshot")
    const bytes = Buffer.from(await this.call(decode, data), "base64")
    const colorAt = (x, y) => {
      const at = 4 * (Math.floor(y) * windowSize.width + Math.floor(x))
      return [...bytes.subarray(at, at + 3)]
    }

    return { colorAt }
  }
}

export const windowSize = { width: 1280, height: 800 }

// Runs `test` on a blank tab. It's skipped if there's no Chromium.
export async function withTab(flags, test) {
  const program = [process.env.CHROME, process.env.CHROME_PATH, "chromium", "google-chrome"]
    .find(name => name && spawnSync(name, ["--version"]).status == 0)
  if (!program) return writeFileSync(process.env.SKIP_FILE, "Chromium wasn't found.")

  const server = await serveSite()
  const profile = mkdtempSync(join(tmpdir(), "foam-"))

  // Chromium's sandbox doesn't start for root, and this only ever loads the site.
  const chromium = spawn(
    program,
    ["--headless", "--no-sandbox", "--remote-debugging-pipe", `--user-data-dir=${profile}`, ...flags],
    { stdio: ["ignore", "pipe", "ignore", "pipe", "pipe"], timeout: 540_000 },
  )

  // Its helpers share its output, so that only closes once they've all finished with the profile.
  chromium.stdout.resume()
  const ended = once(chromium, "close"), send = connect(chromium)
  const run = async () => {
    const { targetId } = await send("Target.createTarget", { url: "about:blank" })
    const { sessionId } = await send("Target.attachToTarget", { targetId, flatten: true })
    const tab = new Tab(send, sessionId, `http://127.0.0.1:${server.address().port}`)
    await tab.send("Page.enable")
    await tab.send("Page.addScriptToEvaluateOnNewDocument", { source: `(${holdFrames})()` })
    await tab.send("Emulation.setDeviceMetricsOverride", {
      ...windowSize, deviceScaleFactor: 1, mobile: false,
    })

    await test(tab)
  }

  try {
    await Promise.race([run(), ended.then(() => Promise.reject(new Error("Chromium stopped.")))])
  } finally {
    send("Browser.close")
    await ended
    server.close()
    rmSync(profile, { recursive: true, force: true, maxRetries: 10 })
  }
}
