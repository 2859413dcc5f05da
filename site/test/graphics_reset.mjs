#!/usr/bin/env node
// The picture comes back by itself after the browser has reset its graphics.
import assert from "node:assert/strict"
import { writeFile } from "node:fs/promises"
import { setTimeout as sleep } from "node:timers/promises"
import { withGame } from "./support/chromium.mjs"

// Only an accelerated canvas can be lost, so this has a GPU that's drawn in software.
const flags = [
  "--enable-gpu", "--ignore-gpu-blocklist", "--use-angle=swiftshader", "--enable-unsafe-swiftshader",
  "--disable-gpu-process-crash-limit",
]

const scenery = { land: "143,195,101", volcano: "64,48,47", houses: "230,216,189" }

// This reads the screen, since reading the canvas itself would end its acceleration.
async function readPicture(tab) {
  const [box] = await tab.boxes("canvas")
  const points = []
  for (let y = box.top; y < box.bottom; y += 2) {
    for (let x = box.left; x < box.right; x += 2) points.push([x, y])
  }

  return tab.colorsAt(points)
}

async function missingScenery(tab) {
  const colors = new Set((await readPicture(tab)).map(String))
  return Object.keys(scenery).filter(name => !colors.has(scenery[name]))
}

// Returns a second after the canvas is back.
async function resetGraphics(tab, browser) {
  await tab.run(() => {
    window.isRestored = false
    document.querySelector("canvas").addEventListener("contextrestored", () => window.isRestored = true)
  })
  await browser("Browser.crashGpuProcess")
  await tab.until(() => window.isRestored)
  await sleep(1000)
}

// Frames go on being painted, but each is told the same time, so that nothing in the picture moves.
async function withTimeStopped(tab, look) {
  await tab.run(() => {
    const request = window.realRequest = requestAnimationFrame, now = performance.now()
    window.requestAnimationFrame = paint => request(() => paint(now))
    return new Promise(resolve => request(() => request(() => request(resolve))))
  })
  await look()
  await tab.run(() => { window.requestAnimationFrame = window.realRequest })
}

function expectSamePictureAfterReset(tab, browser, moment) {
  return withTimeStopped(tab, async () => {
    const before = await readPicture(tab)
    await resetGraphics(tab, browser)
    const changed = (await readPicture(tab)).filter((color, i) => String(color) !== String(before[i]))
    assert.equal(changed.length, 0, `${moment}, a reset changed ${changed.length} of ${before.length} points`)
  })
}

function withAcceleratedGame(width, height, play) {
  return withGame({ width, height, flags }, async (tab, browser) => {
    const { gpu } = await browser("SystemInfo.getInfo")
    if (gpu.featureStatus["2d_canvas"] === "enabled") await play(tab, browser)
    else await writeFile(process.env.SKIP_FILE, "This Chromium has no accelerated canvas.")
  })
}

for (const [width, height] of [[1366, 768], [390, 800]]) {
  await withAcceleratedGame(width, height, async (tab, browser) => {
    await tab.press("Fast flights")
    await sleep(2000)
    assert.deepEqual(await missingScenery(tab), [])
    await resetGraphics(tab, browser)
    assert.deepEqual(await missingScenery(tab), [])
    await tab.sendParcel("Pumice Green", 1500, 5, 6)
    assert.deepEqual(await missingScenery(tab), [])
  })
}

// Whatever the picture holds, and however often it's lost, all of it comes back.
await withAcceleratedGame(390, 800, async (tab, browser) => {
  for (const button of ["Release for Pumice Green", "Map", "Call it a day"]) {
    await tab.press(button)
    await expectSamePictureAfterReset(tab, browser, `After ${button}`)
  }
})
