#!/usr/bin/env node
// A tap on a foot has to go to that foot's field, even while the strip is between its poses. Page
// tests never see a transition under way, so this drives the built page in Chromium itself.
import { spawn, spawnSync } from "node:child_process"
import { once } from "node:events"
import { mkdtempSync, readFileSync, writeFileSync } from "node:fs"
import { rm } from "node:fs/promises"
import { createServer } from "node:http"
import { tmpdir } from "node:os"
import { extname, join } from "node:path"
import { setTimeout as sleep } from "node:timers/promises"

const chromium = process.env.CHROME_PATH ?? "chromium"
if (spawnSync(chromium, ["--version"]).error) {
  writeFileSync(process.env.SKIP_FILE, "there's no Chromium")
  process.exit(0)
}

const types = { ".html": "text/html", ".css": "text/css", ".js": "text/javascript" }
const server = createServer((request, response) => {
  const path = request.url === "/" ? "index.html" : request.url
  try {
    const body = readFileSync(join(process.env.SITE, path))
    response.writeHead(200, { "content-type": types[extname(path)] ?? "text/plain" }).end(body)
  } catch {
    response.writeHead(404).end()
  }
}).listen(0, "127.0.0.1")
await once(server, "listening")

// Chromium's sandbox won't start as root, and it only loads this site.
const profile = mkdtempSync(join(tmpdir(), "legs-"))
const browser = spawn(
  chromium,
  ["--headless", "--no-sandbox", "--remote-debugging-pipe", `--user-data-dir=${profile}`],
  { stdio: ["ignore", "ignore", "ignore", "pipe", "pipe"] },
)
const deadline = setTimeout(() => { throw new Error("this took over two minutes") }, 120_000)

// DevTools' messages are JSON, with a zero after each.
const waiting = []
let unread = "", sessionId
browser.stdio[4].on("data", chunk => {
  const messages = (unread + chunk).split("\0")
  unread = messages.pop()
  for (const message of messages.map(text => JSON.parse(text))) waiting[message.id]?.(message.result)
})

const send = (method, params) => new Promise(resolve => {
  const id = waiting.push(resolve) - 1
  browser.stdio[3].write(JSON.stringify({ id, method, params, sessionId }) + "\0")
})

async function inPage(code, ...args) {
  const expression = `(${code})(...${JSON.stringify(args)})`
  const answer = await send("Runtime.evaluate", { expression, awaitPromise: true, returnByValue: true })
  if (answer?.exceptionDetails) throw new Error(answer.result.description)
  return answer?.result.value
}

// This runs in the page. It slides her, holds the strip partway, and says where a foot then is.
async function holdMidGlide(milliseconds, leg) {
  const strip = document.querySelector("#stage .strip")
  scrollTo(0, 0)
  document.querySelector(".controls .primary").click()
  while (strip.getAnimations().length === 0) await new Promise(requestAnimationFrame)
  const [glide] = strip.getAnimations()
  glide.pause()
  glide.currentTime = milliseconds
  await new Promise(requestAnimationFrame)
  const box = strip.querySelectorAll(".foot")[leg].querySelector(".letter").getBoundingClientRect()
  return { x: box.x + box.width / 2, y: box.y + box.height / 2 }
}

const { targetId } = await send("Target.createTarget", { url: "about:blank" })
;({ sessionId } = await send("Target.attachToTarget", { targetId, flatten: true }))
await send("Emulation.setDeviceMetricsOverride", { width: 390, height: 844, deviceScaleFactor: 1, mobile: true })
await send("Emulation.setTouchEmulationEnabled", { enabled: true })
await send("Page.navigate", { url: `http://127.0.0.1:${server.address().port}/` })
while (!await inPage(() => document.querySelector("#stage") !== null)) await sleep(50)

// Each Slide goes the other way, so every time is tried in both directions.
for (const milliseconds of [100, 400, 800]) {
  for (const leg of [0, 1, 2, 3]) {
    const point = await inPage(holdMidGlide, milliseconds, leg)
    await send("Input.dispatchTouchEvent", { type: "touchStart", touchPoints: [point] })
    await sleep(100)
    await send("Input.dispatchTouchEvent", { type: "touchEnd", touchPoints: [] })
    await sleep(500)
    const focused = await inPage(() => document.activeElement.ariaLabel ?? "nothing")
    console.log(`After ${milliseconds} ms, a tap on foot ${leg + 1} went to ${focused}.`)
    if (focused !== `Foot ${leg + 1}`) process.exitCode = 1
  }
}

// Chromium's helpers may write to the profile for a moment after it has gone.
send("Browser.close")
await once(browser, "close")
clearTimeout(deadline)
server.close()
await rm(profile, { recursive: true, force: true, maxRetries: 10 })
