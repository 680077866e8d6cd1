// Drives the built site in Chromium by its DevTools protocol, for what a page test can't set up.
// Points are in millimeters from the pivot, as they're seen on the screen.
import { spawn, spawnSync } from "node:child_process"
import { once } from "node:events"
import { mkdtemp, readFile, rm } from "node:fs/promises"
import { createServer } from "node:http"
import { tmpdir } from "node:os"
import { extname, join } from "node:path"
import { setTimeout as wait } from "node:timers/promises"

export { wait }

const types = { ".html": "text/html", ".js": "text/javascript", ".svg": "image/svg+xml" }

async function serveSite() {
  const server = createServer(async (request, reply) => {
    const path = request.url === "/" ? "/index.html" : request.url
    const body = await readFile(join(process.env.SITE, path)).catch(() => null)
    reply.writeHead(body ? 200 : 404, { "content-type": types[extname(path)] ?? "text/plain" })
    reply.end(body)
  })

  await once(server.listen(0, "127.0.0.1"), "listening")
  return server
}

function findChromium() {
  const names = ["chromium", "chromium-browser", "google-chrome"]
  const found = [process.env.CHROME_PATH, process.env.CHROME, ...names]
    .find(name => name && spawnSync(name, ["--version"]).status === 0)
  if (!found) throw new Error("Chromium isn't on PATH, or at CHROME_PATH")
  return found
}

// Returns a function that sends a command, and waits for its result.
function connect(browser) {
  const waiting = new Map()
  let lastId = 0, unread = ""
  browser.stdio[4].setEncoding("utf8").on("data", text => {
    const messages = (unread + text).split("\0")
    unread = messages.pop()
    for (const message of messages.map(JSON.parse)) waiting.get(message.id)?.(message)
  })

  return (method, params = {}, sessionId) => new Promise((resolve, reject) => {
    waiting.set(++lastId, ({ result, error }) => {
      error ? reject(new Error(`${method}: ${error.message}`)) : resolve(result)
    })
    browser.stdio[3].write(JSON.stringify({ id: lastId, method, params, sessionId }) + "\0")
  })
}

// Runs `play` with a function that opens the game in a new tab, with nothing saved.
export async function withChromium(flags, play) {
  const server = await serveSite()
  const profile = await mkdtemp(join(tmpdir(), "brittle-"))

  // It only ever loads this site, and its sandbox can't start as root.
  const browser = spawn(
    findChromium(),
    ["--headless", "--no-sandbox", "--remote-debugging-pipe", `--user-data-dir=${profile}`, ...flags],
    { stdio: ["ignore", "ignore", "ignore", "pipe", "pipe"] },
  )

  const send = connect(browser)
  const deadline = setTimeout(() => {
    console.error("This took over five minutes.")
    browser.kill()
    process.exit(1)
  }, 300_000)

  try {
    await play(async (prepare = () => {}) => {
      const { browserContextId } = await send("Target.createBrowserContext")
      const { targetId } = await send("Target.createTarget", { url: "about:blank", browserContextId })
      const { sessionId } = await send("Target.attachToTarget", { targetId, flatten: true })
      const tab = new Tab((method, params) => send(method, params, sessionId))
      await tab.send("Page.enable")
      await tab.setReducedMotion(true)
      await tab.resize(1366, 768)
      await prepare(tab)
      await tab.load("Page.navigate", { url: `http://127.0.0.1:${server.address().port}/` })
      return tab
    }, send)
  } finally {
    send("Browser.close")
    await once(browser, "exit")
    clearTimeout(deadline)
    server.close()
    await rm(profile, { recursive: true, force: true, maxRetries: 5 })
  }
}

class Tab {
  constructor(send) { this.send = send }

  // Calls a function in the page. The browser doesn't count this as the player's doing.
  async run(code, ...values) {
    const { result, exceptionDetails } = await this.send("Runtime.evaluate", {
      expression: `(${code})(...${JSON.stringify(values)})`, awaitPromise: true, returnByValue: true,
    })

    if (exceptionDetails) throw new Error(exceptionDetails.exception.description)
    return result.value
  }

  drawn() {
    return this.run(() => new Promise(done => requestAnimationFrame(() => requestAnimationFrame(done))))
  }

  async load(method, params) {
    await this.run(() => { window.isOld = true })
    await this.send(method, params)
    const isReady = () => !window.isOld && document.querySelector("#slab[width]") !== null
    while (!await this.run(isReady).catch(() => false));
    await this.drawn()
  }

  reload() { return this.load("Page.reload") }

  resize(width, height) {
    return this.send("Emulation.setDeviceMetricsOverride", { width, height, deviceScaleFactor: 1, mobile: false })
  }

  setReducedMotion(isReduced) {
    const value = isReduced ? "reduce" : "no-preference"
    return this.send("Emulation.setEmulatedMedia", { features: [{ name: "prefers-reduced-motion", value }] })
  }

  text(selector) { return this.run(selector => document.querySelector(selector).textContent, selector) }

  // Scrolls to the first button whose label starts like this, and returns its middle.
  buttonPixel(label) {
    return this.run(label => {
      const button = [...document.querySelectorAll("button")]
        .find(it => (it.ariaLabel ?? it.textContent).startsWith(label))
      button.scrollIntoView({ block: "center" })
      const box = button.getBoundingClientRect()
      return { x: box.x + box.width / 2, y: box.y + box.height / 2 }
    }, label)
  }

  slabPixel([x, y]) {
    return this.run((x, y) => {
      const box = document.querySelector("#slab").getBoundingClientRect(), scale = box.width / 260
      return { x: box.x + box.width / 2 + x * scale, y: box.y + box.height / 2 + y * scale }
    }, x, y)
  }

  async mouse(pixels, button = "left") {
    const send = (type, pixel) =>
      this.send("Input.dispatchMouseEvent", { type, ...pixel, button, clickCount: 1 })
    await send("mousePressed", pixels[0])
    for (const pixel of pixels.slice(1)) await send("mouseMoved", pixel)
    await send("mouseReleased", pixels.at(-1))
    await this.drawn()
  }

  // The page ignores a quick second click in one place, if another button is there by then.
  async click(...labels) {
    for (const label of labels) {
      await this.mouse([await this.buttonPixel(label)])
      await wait(550)
    }
  }

  async drag(...points) { await this.mouse(await Promise.all(points.map(point => this.slabPixel(point)))) }

  // The finger takes `gap` ms from each pixel to the next. The browser gets its speed from the
  // events' stamps, so that's the same on any machine.
  async touch(pixels, gap = 16) {
    const steps = [["touchStart", pixels[0]], ...pixels.slice(1).map(pixel => ["touchMove", pixel]), ["touchEnd"]]
    const start = Date.now()
    for (const [index, [type, ...touchPoints]] of steps.entries()) {
      const due = start + index * gap
      await wait(Math.max(0, due - Date.now()))
      await this.send("Input.dispatchTouchEvent", { type, touchPoints, timestamp: due / 1000 })
    }

    await this.drawn()
  }

  async tap(label) { await this.touch([await this.buttonPixel(label)]) }

  async swipe(points, gap) { await this.touch(await Promise.all(points.map(point => this.slabPixel(point))), gap) }

  async press(...keys) {
    for (const key of keys) {
      for (const type of ["keyDown", "keyUp"]) {
        await this.send("Input.dispatchKeyEvent", { type, key, code: `Key${key.toUpperCase()}` })
      }
    }

    await this.drawn()
  }
}
