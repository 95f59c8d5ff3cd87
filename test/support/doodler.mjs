// What a doodler does and sees in Chromium, by the real clock. A page test waits for the page after
// each step, so it can't act while the page is busy, and these can. Places are the sheet's pixels.
import { spawn } from "node:child_process"
import { once } from "node:events"
import { mkdtemp, readFile, rm } from "node:fs/promises"
import { createServer } from "node:http"
import { tmpdir } from "node:os"
import { extname, join } from "node:path"
import { setTimeout as sleep } from "node:timers/promises"

export { sleep }

const types = { ".html": "text/html", ".js": "text/javascript", ".css": "text/css" }

async function serveSite() {
  const server = createServer(async (request, response) => {
    const { pathname } = new URL(request.url, "http://site")
    const file = join(process.env.SITE, pathname == "/" ? "index.html" : pathname)
    const body = await readFile(file).catch(() => null)
    response.writeHead(body ? 200 : 404, { "content-type": types[extname(file)] ?? "text/plain" })
    response.end(body)
  })

  await once(server.listen(0, "127.0.0.1").unref(), "listening")
  return server
}

// Returns a function that sends Chromium one DevTools command, and gives its answer.
function connectTo(chromium) {
  const waiting = new Map()
  let lastId = 0, unread = ""
  chromium.stdio[4].setEncoding("utf8").on("data", text => {
    const messages = (unread + text).split("\0")
    unread = messages.pop()
    for (const { id, result, error } of messages.map(message => JSON.parse(message))) {
      waiting.get(id)?.(error ? Promise.reject(new Error(error.message)) : result)
    }
  })

  return (method, params, sessionId) => new Promise(resolve => {
    waiting.set(++lastId, resolve)
    chromium.stdio[3].write(JSON.stringify({ id: lastId, method, params, sessionId }) + "\0")
  })
}

// Runs `steps` in a new browser that has stored these strokes. They're given a function that opens
// a window on the page.
export async function check(title, strokes, steps) {
  const [server, profile] = [await serveSite(), await mkdtemp(join(tmpdir(), "doodler-"))]
  const address = `http://127.0.0.1:${server.address().port}/`
  const chromium = spawn(
    process.env.CHROME ?? process.env.CHROME_PATH ?? "chromium",
    ["--headless", "--no-sandbox", "--remote-debugging-pipe", `--user-data-dir=${profile}`],
    { stdio: ["ignore", "ignore", "ignore", "pipe", "pipe"], timeout: 300_000 },
  )

  const [send, exited] = [connectTo(chromium), once(chromium, "exit")]
  try {
    const setup = await Window.open(send, `${address}icon.svg`)
    await setup.store(strokes)
    await setup.send("Page.close")
    await steps(async () => (await Window.open(send, address)).ready())
    console.log(`passed: ${title}`)
  } catch (error) {
    console.log(`FAILED: ${title}\n  ${error.message}`)
    process.exitCode = 1
  }

  send("Browser.close")
  await exited
  server.close()
  await rm(profile, { recursive: true, maxRetries: 10 })
}

class Window {
  static async open(send, url) {
    const size = { newWindow: true, width: 1280, height: 960 }
    const { targetId } = await send("Target.createTarget", { url: "about:blank", ...size })
    const { sessionId } = await send("Target.attachToTarget", { targetId, flatten: true })
    const window = new Window()
    window.send = (method, params) => send(method, params, sessionId)
    await window.send("Page.navigate", { url })
    return window
  }

  async ready() {
    while (!await this.run(`!!document.querySelector("#sheet")`)) await sleep(50)
    await this.settle()
    this.sheet = await this.boxOf("#sheet")
    return this
  }

  async run(expression) {
    const { result, exceptionDetails } =
      await this.send("Runtime.evaluate", { expression, awaitPromise: true, returnByValue: true })
    if (exceptionDetails) throw new Error(exceptionDetails.exception.description)
    return result.value
  }

  boxOf(selector) {
    return this.run(`document.querySelector("${selector}").getBoundingClientRect().toJSON()`)
  }

  // Waits until the page has dealt with all that it was sent, and has shown ten more frames.
  async settle() {
    await Promise.all(this.sent.splice(0))
    for (let i = 0; i < 10; i++) await this.run("new Promise(requestAnimationFrame)")
  }

  says(words) { return this.run(`document.body.innerText.includes(${JSON.stringify(words)})`) }

  // Keeps the page from hearing anything for a while, as a change to a dense picture would.
  async holdUp(ms) {
    this.sent.push(this.run(`for (const end = Date.now() + ${ms}; Date.now() < end;);`))
    await sleep(50)
  }

  sent = []

  mouse(type, place) {
    const scale = this.sheet.width / 640
    const [x, y] = [this.sheet.x + place[0] * scale, this.sheet.y + place[1] * scale]
    const buttons = type == "mouseReleased" ? 0 : 1
    const event = { type, x, y, button: "left", buttons, clickCount: 1 }
    this.sent.push(this.send("Input.dispatchMouseEvent", event))
  }

  // The mouse reports 125 places a second, and doesn't wait for the page.
  async drag(path) {
    const start = performance.now()
    for (const [i, place] of path.entries()) {
      await sleep(Math.max(start + 8 * i - performance.now(), 0))
      this.mouse(i == 0 ? "mousePressed" : "mouseMoved", place)
    }

    this.mouse("mouseReleased", path.at(-1))
  }

  press(key) {
    for (const type of ["keyDown", "keyUp"]) {
      this.sent.push(this.send("Input.dispatchKeyEvent", { type, key }))
    }
  }

  store(strokes) {
    const points = path => path.map(([x, y]) => ({ x: Math.round(10 * x), y: Math.round(10 * y) }))
    const doodle = { strokes: strokes.map(it => ({ ...it, points: points(it.path) })), fills: [] }
    const text = JSON.stringify(doodle, (key, value) => key == "path" ? undefined : value)
    return this.run(`localStorage.setItem("doodle", ${JSON.stringify(text)})`)
  }

  hasInkNear([x, y]) {
    const pixels = `getContext("2d").getImageData(${2 * x}, ${2 * y - 20}, 1, 40).data`
    return this.run(`document.querySelector("#sheet").${pixels}.some(part => part > 0)`)
  }

  async storedStrokes() {
    const { strokes } = JSON.parse(await this.run(`localStorage.getItem("doodle")`))
    return strokes.map(({ points, ...it }) => {
      return { ...it, path: points.map(({ x, y }) => [x / 10, y / 10]) }
    })
  }
}

export function line(path, nib = "medium") { return { pen: "shiver", color: "ink", nib, path } }

// The places along some straight legs, which are at most `step` apart.
export function through(corners, step) {
  return [corners[0], ...corners.slice(1).flatMap(([x, y], i) => {
    const [fromX, fromY] = corners[i]
    const count = Math.ceil(Math.hypot(x - fromX, y - fromY) / step)
    const part = (from, to, j) => from + (to - from) * (j + 1) / count
    return Array.from({ length: count }, (_, j) => [part(fromX, x, j), part(fromY, y, j)])
  })]
}

// It begins on the right, and `turns` is clockwise.
export function arc([x, y], radius, turns, seconds) {
  return Array.from({ length: 125 * seconds + 1 }, (_, i) => {
    const angle = 2 * Math.PI * turns * i / (125 * seconds)
    return [x + radius * Math.cos(angle), y + radius * Math.sin(angle)]
  })
}

// A patch that's shaded across in four strokes, and up and down in three. A change to it takes
// about two seconds.
export const shadedSheet = [
  ...[0, 1, 2, 3].map(n => zigzag(i => [i % 2 ? 470 : 170, 200 + 100 * (n + i / 24)])),
  ...[0, 1, 2].map(n => zigzag(i => [170 + 100 * (n + i / 24), i % 2 ? 600 : 200])),
]

function zigzag(corner) {
  return line(through(Array.from({ length: 25 }, (_, i) => corner(i)), 5), "bold")
}

// How far a place is from a path.
export function reach([x, y], path) {
  return Math.min(...path.map(([toX, toY], i) => {
    const [fromX, fromY] = path[Math.max(i - 1, 0)]
    const [dx, dy] = [toX - fromX, toY - fromY]
    const along = ((x - fromX) * dx + (y - fromY) * dy) / (dx * dx + dy * dy) || 0
    const part = Math.min(Math.max(along, 0), 1)
    return Math.hypot(x - fromX - part * dx, y - fromY - part * dy)
  }))
}

// The farthest that either path gets from the other.
export function miss(a, b) {
  return Math.max(...a.map(place => reach(place, b)), ...b.map(place => reach(place, a)))
}
