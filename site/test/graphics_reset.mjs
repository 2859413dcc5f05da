#!/usr/bin/env node
// The picture comes back by itself after the browser has reset its graphics.
import assert from "node:assert/strict"
import { writeFile } from "node:fs/promises"
import { setTimeout as sleep } from "node:timers/promises"
import { withGame } from "./support/chromium.mjs"

// Only an accelerated canvas can be lost, so this has a GPU that's drawn in software.
const flags = [
  "--enable-gpu", "--ignore-gpu-blocklist", "--use-angle=swiftshader", "--enable-unsafe-swiftshader",
  "--disable-gpu-process-crash-limit",
]

const scenery = { land: "143,195,101", volcano: "64,48,47", houses: "230,216,189" }

// How much of the picture each color covers. Reading the canvas itself would end its acceleration.
async function countColors(tab) {
  const [box] = await tab.boxes("canvas")
  const points = []
  for (let y = box.top; y < box.bottom; y += 2) {
    for (let x = box.left; x < box.right; x += 2) points.push([x, y])
  }

  const counts = new Map()
  for (const color of (await tab.colorsAt(points)).map(String)) counts.set(color, (counts.get(color) ?? 0) + 1)
  return counts
}

function missingScenery(counts) {
  return Object.keys(scenery).filter(name => !counts.has(scenery[name]))
}

// Returns a second after the canvas is back.
async function resetGraphics(tab, browser) {
  await tab.run(() => {
    window.isRestored = false
    document.querySelector("canvas").addEventListener("contextrestored", () => window.isRestored = true)
  })
  await browser("Browser.crashGpuProcess")
  await tab.until(() => window.isRestored)
  await sleep(1000)
}

for (const [width, height] of [[1366, 768], [390, 800]]) {
  await withGame({ width, height, flags }, async (tab, browser) => {
    const { gpu } = await browser("SystemInfo.getInfo")
    if (gpu.featureStatus["2d_canvas"] !== "enabled") {
      return writeFile(process.env.SKIP_FILE, "This Chromium has no accelerated canvas.")
    }

    await tab.press("Fast flights")
    await sleep(2000)
    assert.deepEqual(missingScenery(await countColors(tab)), [])
    await resetGraphics(tab, browser)
    assert.deepEqual(missingScenery(await countColors(tab)), [])
    await tab.sendParcel("Pumice Green", 1500, 5, 6)
    assert.deepEqual(missingScenery(await countColors(tab)), [])
  })
}
