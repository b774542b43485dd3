// What the scripts here share. Importing this serves the built site, and opens a tab in Chromium.
import { spawn, spawnSync } from "node:child_process"
import { once } from "node:events"
import { mkdtempSync, readFileSync, writeFileSync } from "node:fs"
import { rm } from "node:fs/promises"
import { createServer } from "node:http"
import { tmpdir } from "node:os"
import { extname, join } from "node:path"
import { setTimeout as sleep } from "node:timers/promises"

const chromium = process.env.CHROME_PATH ?? "chromium"
if (spawnSync(chromium, ["--version"]).error) {
  writeFileSync(process.env.SKIP_FILE, "there's no Chromium")
  process.exit(0)
}

const types = { ".html": "text/html", ".css": "text/css", ".js": "text/javascript" }
const server = createServer((request, response) => {
  const { pathname } = new URL(request.url, origin)
  const path = pathname === "/" ? "index.html" : pathname
  try {
    const body = readFileSync(join(process.env.SITE, path))
    response.writeHead(200, { "content-type": types[extname(path)] ?? "text/plain" }).end(body)
  } catch {
    response.writeHead(404).end()
  }
}).listen(0, "127.0.0.1")
await once(server, "listening")
export const origin = `http://127.0.0.1:${server.address().port}`

// Chromium's sandbox won't start as root, and it only loads this site.
const profile = mkdtempSync(join(tmpdir(), "legs-"))
const browser = spawn(
  chromium,
  ["--headless", "--no-sandbox", "--remote-debugging-pipe", `--user-data-dir=${profile}`],
  { stdio: ["ignore", "ignore", "ignore", "pipe", "pipe"] },
)
const deadline = setTimeout(() => { throw new Error("this took over two minutes") }, 120_000)

// DevTools' messages are JSON, with a zero after each.
const waiting = []
let unread = "", sessionId
browser.stdio[4].on("data", chunk => {
  const messages = (unread + chunk).split("\0")
  unread = messages.pop()
  for (const message of messages.map(text => JSON.parse(text))) waiting[message.id]?.(message.result)
})

export const send = (method, params) => new Promise(resolve => {
  const id = waiting.push(resolve) - 1
  browser.stdio[3].write(JSON.stringify({ id, method, params, sessionId }) + "\0")
})

export async function inPage(code, ...args) {
  const expression = `(${code})(...${JSON.stringify(args)})`
  const answer = await send("Runtime.evaluate", { expression, awaitPromise: true, returnByValue: true })
  if (answer?.exceptionDetails) throw new Error(answer.result.description)
  return answer?.result.value
}

const { targetId } = await send("Target.createTarget", { url: "about:blank" })
;({ sessionId } = await send("Target.attachToTarget", { targetId, flatten: true }))

export async function visit(address) {
  await send("Page.navigate", { url: origin + address })
  while (!await inPage(() => document.querySelector("#stage") !== null)) await sleep(50)
}

export async function close() {
  send("Browser.close")
  await once(browser, "close")
  clearTimeout(deadline)
  server.close()

  // Chromium's helpers may write to the profile for a moment after it has gone.
  await rm(profile, { recursive: true, force: true, maxRetries: 10 })
}
