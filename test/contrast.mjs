#!/usr/bin/env node
// With the browser's forced colors on, a bar shows its whole length and how much of it is filled.
import assert from "node:assert/strict"
import { withTab } from "./support/chromium.mjs"

// Two colors can be told apart if their contrast is 3 to 1, as WCAG asks of graphics.
function standsOut(color, ground) {
  const light = rgb => {
    const [red, green, blue] = rgb.map(part => ((part / 255 + 0.055) / 1.055) ** 2.4)
    return 0.2126 * red + 0.7152 * green + 0.0722 * blue + 0.05
  }

  return Math.max(light(color) / light(ground), light(ground) / light(color)) >= 3
}

const range = (from, size) => Array.from({ length: Math.floor(size) }, (_, step) => from + step + 0.5)

function expectBar(picture, { name, x, y, width, height }, percent) {
  const middle = y + height / 2, ground = picture.colorAt(x - 3, middle)
  const isInked = (across, down) => standsOut(picture.colorAt(across, down), ground)
  const shown = range(x, width).filter(across => range(y, height).some(down => isInked(across, down)))
  assert.ok(shown.length >= width - 2, `${name} shows ${shown.length} of its ${width} pixels.`)

  // The bar's two ends may count as filled.
  const filled = range(x, width).filter(across => isInked(across, middle)).length
  assert.ok(
    Math.abs(filled - width * percent / 100) <= 2.5,
    `${name} is at ${percent}%, but ${filled} of its ${width} pixels are filled.`,
  )
}

function findBars() {
  return [...document.querySelectorAll("progress")].map(bar => ({
    ...bar.getBoundingClientRect().toJSON(),
    name: bar.ariaLabel ?? bar.labels[0].innerText.trim(),
  }))
}

await withTab([], async tab => {
  for (const theme of ["light", "dark"]) {
    await tab.send("Emulation.setEmulatedMedia", {
      features: [
        { name: "forced-colors", value: "active" },
        { name: "prefers-color-scheme", value: theme },
      ],
    })

    await tab.visit("/?raft=1")
    await tab.click("Lantern finale")
    await tab.play(20)
    const picture = await tab.look(), bars = await tab.call(findBars)
    for (const [name, percent] of [["Soap", 100], ["Wren's comfort", 20], ["Femi's comfort", 81]]) {
      expectBar(picture, bars.find(bar => bar.name == name), percent)
    }
  }
})
