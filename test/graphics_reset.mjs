#!/usr/bin/env node
// After the browser resets its graphics, the whole picture comes back by itself.
import assert from "node:assert/strict"
import { waitUntil, windowSize, withTab } from "./support/chromium.mjs"

// These have the GPU process draw the canvases, on a machine with no GPU, and restart every time.
const flags = [
  "--use-angle=swiftshader",
  "--enable-unsafe-swiftshader",
  "--enable-gpu-rasterization",
  "--ignore-gpu-blocklist",
  "--disable-gpu-process-crash-limit",
]

// The share of the window in which two pictures plainly differ.
function difference(one, other) {
  let differing = 0, all = 0
  for (let y = 0; y < windowSize.height; y += 2) {
    for (let x = 0; x < windowSize.width; x += 2) {
      const was = one.colorAt(x, y)
      if (other.colorAt(x, y).some((part, index) => Math.abs(part - was[index]) > 8)) differing++
      all++
    }
  }

  return differing / all
}

// The game's clock stands still meanwhile, so the picture should come back just as it was.
async function expectToSurviveReset(tab, screen) {
  const before = await tab.look()
  await tab.call(() => {
    window.unrestored = new Set(document.querySelectorAll("canvas"))
    for (const canvas of unrestored) canvas.oncontextrestored = () => unrestored.delete(canvas)
  })

  await tab.sendToBrowser("Browser.crashGpuProcess")
  await waitUntil("the browser has restored each canvas", async () => {
    await tab.play(0)
    return tab.call(() => unrestored.size == 0)
  })

  await tab.play(0)
  const lost = difference(before, await tab.look())
  assert.ok(lost < 0.001, `${screen}, ${(100 * lost).toFixed(1)}% of the window didn't come back.`)
}

await withTab(flags, async tab => {
  await tab.visit("/?raft=1")
  await expectToSurviveReset(tab, "On the welcome")
  await tab.click("Morning paddle")
  await tab.play(3)
  await expectToSurviveReset(tab, "In a ride")
  await tab.play(3)
  await tab.click("Pause")
  await expectToSurviveReset(tab, "In a pause")
  await tab.click("Carry on")
  await tab.play(57)
  await expectToSurviveReset(tab, "At the portrait")

  // This is how the ride ends with no reset.
  assert.deepEqual(await tab.texts(".marquee h1, .marquee .ribbons"), ["7 of 18 stars", "0 of 6 ribbons"])
})
