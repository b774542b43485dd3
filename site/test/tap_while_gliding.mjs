#!/usr/bin/env node
// A tap on a foot has to go to that foot's field, even while the strip is between its poses. Page
// tests never see a transition under way, so this drives the built page in Chromium itself.
import { setTimeout as sleep } from "node:timers/promises"
import { close, inPage, send, visit } from "./chromium.mjs"

// This runs in the page. It slides her, holds the strip partway, and says where a foot then is.
async function holdMidGlide(milliseconds, leg) {
  const strip = document.querySelector("#stage .strip")
  scrollTo(0, 0)
  document.querySelector(".controls .primary").click()
  while (strip.getAnimations().length === 0) await new Promise(requestAnimationFrame)
  const [glide] = strip.getAnimations()
  glide.pause()
  glide.currentTime = milliseconds
  await new Promise(requestAnimationFrame)
  const box = strip.querySelectorAll(".foot")[leg].querySelector(".letter").getBoundingClientRect()
  return { x: box.x + box.width / 2, y: box.y + box.height / 2 }
}

await send("Emulation.setDeviceMetricsOverride", { width: 390, height: 844, deviceScaleFactor: 1, mobile: true })
await send("Emulation.setTouchEmulationEnabled", { enabled: true })
await visit("/")

// Each Slide goes the other way, so every time is tried in both directions.
for (const milliseconds of [100, 400, 800]) {
  for (const leg of [0, 1, 2, 3]) {
    const point = await inPage(holdMidGlide, milliseconds, leg)
    await send("Input.dispatchTouchEvent", { type: "touchStart", touchPoints: [point] })
    await sleep(100)
    await send("Input.dispatchTouchEvent", { type: "touchEnd", touchPoints: [] })
    await sleep(500)
    const focused = await inPage(() => document.activeElement.ariaLabel ?? "nothing")
    console.log(`After ${milliseconds} ms, a tap on foot ${leg + 1} went to ${focused}.`)
    if (focused !== `Foot ${leg + 1}`) process.exitCode = 1
  }
}

await close()
