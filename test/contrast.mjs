#!/usr/bin/env node
// With the browser's forced colors on, a bar shows its whole length and how much of it is filled.
import assert from "node:assert/strict"
import { withTab } from "./support/chromium.mjs"

// Two colors can be told apart if their contrast is 3 to 1, as WCAG asks of graphics.
function standsOut(color, ground) {
  const light = rgb => {
    const [red, green, blue] = rgb.map(part => ((part / 255 + 0.055) / 1.055) ** 2.4)
    return 0.2126 * red + 0.7152 * green + 0.0722 * blue + 0.05
  }

  return Math.max(light(color) / light(ground), light(ground) / light(color)) >= 3
}

const range = (from, size) => Array.from({ length: Math.floor(size) }, (_, step) => from + step + 0.5)

function expectBar(picture, { name, x, y, width, height, percent }) {
  const middle = y + height / 2, ground = picture.colorAt(x - 3, middle)
  const isInked = (across, down) => standsOut(picture.colorAt(across, down), ground)
  const shown = range(x, width).filter(across => range(y, height).some(down => isInked(across, down)))
  assert.ok(shown.length >= width - 2, `${name} shows ${shown.length} of its ${width} pixels.`)

  // The bar's two ends may count as filled.
  const filled = range(x, width).filter(across => isInked(across, middle)).length
  assert.ok(
    Math.abs(filled - width * percent / 100) <= 2.5,
    `${name} is at ${percent}%, but ${filled} of its ${width} pixels are filled.`,
  )
}

function findBars() {
  return [...document.querySelectorAll("progress, meter")].map(bar => ({
    ...bar.getBoundingClientRect().toJSON(),
    name: bar.ariaLabel ?? bar.labels[0].innerText.trim(),
    percent: 100 * bar.value / bar.max,
  }))
}

// Checks every bar on the page against its own value, and returns them.
async function expectBars(tab) {
  const picture = await tab.look(), bars = await tab.call(findBars)
  for (const bar of bars) expectBar(picture, bar)
  return bars
}

await withTab([], async tab => {
  for (const theme of ["light", "dark"]) {
    await tab.send("Emulation.setEmulatedMedia", {
      features: [
        { name: "forced-colors", value: "active" },
        { name: "prefers-color-scheme", value: theme },
      ],
    })

    await tab.visit("/?raft=1")
    await tab.click("Lantern finale")
    await tab.play(20)
    const percents = new Map((await expectBars(tab)).map(bar => [bar.name, bar.percent]))
    const names = ["Soap", "Wren's comfort", "Femi's comfort"]
    assert.deepEqual(names.map(name => percents.get(name)), [100, 20, 81])

    // Bubbles round the pool use the soap up, while the children's comfort rises and falls.
    let soap
    for (let step = 0; step < 8; step++) {
      await tab.play(0.5)
      await tab.tapPool(290 * Math.cos(step * -0.5), 290 * Math.sin(step * -0.5))
      soap = (await expectBars(tab)).find(bar => bar.name == "Soap")
    }

    assert.ok(soap.percent < 13, "The soap should be too low for a bubble, which restyles its bar.")
  }
})
