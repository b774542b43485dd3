#!/usr/bin/env node
// If the browser won't copy a link, the page has to show it for as long as it takes to copy by hand.
// A page test's clipboard never refuses, so this drives the built page in Chromium itself.
import { setTimeout as sleep } from "node:timers/promises"
import { close, inPage, origin, send, visit } from "./chromium.mjs"

const toasts = () => inPage(() => [...document.querySelectorAll(".toast")].map(toast => toast.innerText))

await send("Browser.setPermission", { permission: { name: "clipboard-write" }, setting: "denied" })
await visit("/")
await inPage(() => {
  [...document.querySelectorAll("button")].find(button => button.innerText.includes("Copy a link")).click()
})
while ((await toasts()).length === 0) await sleep(50)

const link = `${origin}/?trick=copy-cat.tom-ato.pot-ter.bet-ray`
const message = `This browser wouldn't copy the link. Here it is: ${link}`
for (const seconds of [0, 15]) {
  await sleep(seconds * 1000)

  // A toast's last line is its button.
  const said = (await toasts()).map(text => text.split("\n")[0]).join(" ")
  console.log(`After ${seconds} s, the page said: ${said}`)
  if (said !== message) process.exitCode = 1
}

await close()
