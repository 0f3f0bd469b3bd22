#!/usr/bin/env node
// Times Undo with six full cups, in Chromium and on a real clock, which a page test doesn't have.
// The answer depends on the computer, so run it on a quiet one, after `stet build`.
import { spawn } from "node:child_process"
import { once } from "node:events"
import { mkdtemp, readFile, rm } from "node:fs/promises"
import { createServer } from "node:http"
import { tmpdir } from "node:os"
import { extname, join } from "node:path"
import { setTimeout as sleep } from "node:timers/promises"

const site = process.env.SITE ?? "site/tmp/site"
const longestUndo = 2000, longestFrame = 500
const sisters = ["Fern", "Edie", "Dot", "Clover", "Bea", "Ada"]
const cup = [
  [-70, -120], [-70, 30], [-40, 68], [40, 68], [70, 30], [70, -120],
  [125, -120], [125, 125], [-125, 125], [-125, -120], [-70, -120],
]

// Who's dragged, by what, where to, and how long it then rains. Each sends a full cup back through
// the others: along the whole column either way, and down into them from above.
const drags = [
  ["Fern", "sister", [1190, 390], 60],
  ["Ada", "sister", [10, 390], 30],
  ["Edie", "petal", [1000, 60], 30],
]

const types = { ".html": "text/html", ".js": "text/javascript", ".svg": "image/svg+xml" }
const server = createServer((request, response) => {
  const path = request.url == "/" ? "/index.html" : request.url
  readFile(join(site, path)).then(
    body => response.writeHead(200, { "content-type": types[extname(path)] }).end(body),
    () => response.writeHead(404).end(),
  )
}).listen(0, "127.0.0.1")

const profile = await mkdtemp(join(tmpdir(), "petals-"))
const browser = spawn(
  process.env.CHROME_PATH ?? "chromium",
  ["--headless", "--no-sandbox", "--remote-debugging-pipe", `--user-data-dir=${profile}`],
  { stdio: ["ignore", "ignore", "ignore", "pipe", "pipe"], timeout: 15 * 60_000 },
)

const waiting = []
let unread = "", sessionId
browser.stdio[4].setEncoding("utf8").on("data", text => {
  const messages = (unread + text).split("\0")
  unread = messages.pop()
  for (const message of messages.map(JSON.parse)) waiting[message.id]?.(message)
})

async function send(method, params) {
  browser.stdio[3].write(JSON.stringify({ id: waiting.length, sessionId, method, params }) + "\0")
  const { result, error } = await new Promise(resolve => waiting.push(resolve))
  if (error || result.exceptionDetails) throw Error(JSON.stringify(error ?? result.exceptionDetails))
  return result
}

async function inPage(code, ...values) {
  const expression = `(${code})(...${JSON.stringify(values)})`
  return (await send("Runtime.evaluate", { expression, awaitPromise: true, returnByValue: true })).result.value
}

async function click(label) {
  await inPage(label => [...document.querySelectorAll("button")]
    .find(button => (button.ariaLabel ?? button.textContent) == label).click(), label)
  await sleep(300)
}

// Drags the mouse through these points of a drawing.
async function trace(selector, points) {
  const spots = await inPage((selector, points) => points.map(([x, y]) =>
    new DOMPoint(x, y).matrixTransform(document.querySelector(selector).getScreenCTM()).toJSON()
  ), selector, points)
  const mouse = (type, { x, y }) => send("Input.dispatchMouseEvent", { type, x, y, button: "left", clickCount: 1 })
  await mouse("mousePressed", spots[0])
  for (const spot of spots.slice(1)) await mouse("mouseMoved", spot)
  await mouse("mouseReleased", spots.at(-1))
}

// This runs in the page. A wobble turns a petal a little, so only its middle counts.
async function timeUndo(places) {
  const middles = () => [...document.querySelectorAll(".petal")]
    .map(petal => petal.getAttribute("transform").split(" rotate")[0]).join()
  if (!places) return middles()
  if (middles() == places) throw Error("there's nothing to send back")
  const start = performance.now(), frames = []
  document.querySelector("[aria-label=Undo]").click()
  for (let last = start; middles() != places && last - start < 30_000; last += frames.at(-1)) {
    await new Promise(requestAnimationFrame)
    frames.push(performance.now() - last)
  }

  return { took: Math.round(performance.now() - start), frames: frames.map(Math.round) }
}

try {
  const { targetId } = await send("Target.createTarget", { url: "about:blank" })
  sessionId = (await send("Target.attachToTarget", { targetId, flatten: true })).sessionId
  await send("Emulation.setDeviceMetricsOverride", { width: 1280, height: 800, deviceScaleFactor: 1, mobile: false })
  await send("Page.navigate", { url: `http://127.0.0.1:${server.address().port}/` })
  await sleep(3000)
  for (const label of ["Start over", "Rinse everyone", "Downpour"]) await click(label)
  for (const name of sisters) {
    // Cutting a ready-made piece makes the poppy whole again.
    for (const label of ["Cut a poppy roof", "Cut a daisy roof"]) await click(label)
    await trace("#mat-poppy", cup)
    await click(`Hand it to ${name}`)
  }

  await sleep(120_000)
  for (const [name, part, to, seconds] of drags) {
    for (const isPaused of [false, true]) {
      const places = await inPage(timeUndo)
      const [x, y] = await inPage(selector => {
        const { e, f } = document.querySelector(selector).transform.baseVal[0].matrix
        return [e, f]
      }, `.${part}[data-name=${name}]`)
      const from = [x, part == "petal" ? y + 70 : y - 58]
      await trace(".scene", [from, [from[0] + 20, from[1]], to])
      await sleep(seconds * 1000)
      if (isPaused) await click("Pause")
      const { took, frames } = await inPage(timeUndo, places)
      if (isPaused) await click("March on")
      const longest = Math.max(...frames)
      console.log(`${name} to ${to}${isPaused ? ", in a pause" : ""}: Undo took ${took} ms, and a frame ${longest}.`)
      if (took > longestUndo || longest > longestFrame) process.exitCode = 1
      await sleep(20_000)
    }
  }
} finally {
  server.close()
  browser.kill()
  await once(browser, "exit")
  await rm(profile, { recursive: true, maxRetries: 5 })
}
