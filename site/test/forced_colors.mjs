#!/usr/bin/env node
// What the page shows with the browser's forced colors on, read from the screen's own pixels.
import assert from "node:assert/strict"
import { withGame } from "./support/chromium.mjs"

function standsOut(color, paper) {
  return color.some((channel, i) => Math.abs(channel - paper[i]) > 100)
}

// Says of each element whether it's "solid", an "outline" or "missing", by a line across its middle.
async function readShapes(tab, selector) {
  await tab.run(() => document.getAnimations().forEach(animation => animation.finish()))
  const lines = (await tab.boxes(selector)).map(box =>
    Array.from({ length: Math.ceil(box.width) + 1 }, (_, i) => [box.x + i - 1, box.y + box.height / 2]))
  const colors = await tab.colorsAt(lines.flat())
  return lines.map(line => {
    const [paper, ...rest] = colors.splice(0, line.length)
    const ink = rest.map(color => standsOut(color, paper))
    return ink[ink.length >> 1] ? "solid" : ink.includes(true) ? "outline" : "missing"
  })
}

function readStars(tab) { return readShapes(tab, ".stars svg") }

// Whether each of the chart's rows has a bar at its left edge, from the lowest row up.
async function readBar(tab) {
  const rows = (await tab.boxes(".wind-chart li")).reverse()
  const colors = await tab.colorsAt(rows.flatMap(row => [2, 6].map(x => [row.x + x, row.y + row.height / 2])))
  return rows.map((_, i) => standsOut(colors[2 * i], colors[2 * i + 1]))
}

async function playDayOne(tab) {
  await tab.press("Fast flights")
  assert.deepEqual(await readBar(tab), [true, true, true, true, false, false, false, false, false, false])
  await tab.sendParcel("Pumice Green", 1200, 5, 4)
  await tab.press("Call it a day")
  assert.deepEqual(await readStars(tab), ["outline", "outline", "outline"])

  await tab.openSave({})
  await tab.sendParcel("Pumice Green", 1500, 5, 6)
  await tab.sendParcel("Gull Quay", 2100, 3, 9)
  await tab.sendParcel("Great Kettle", 2400, 6, 5)
  const threeDeliveries = await tab.run(() => JSON.parse(localStorage.logbook))
  await tab.press("Call it a day")
  assert.deepEqual(await readStars(tab), ["solid", "outline", "outline"])

  await tab.openSave(threeDeliveries)
  await tab.sendParcel("Saltmarsh", 900, 5, 6)
  await tab.sendParcel("Windlass", 2700, 3, 5)
  assert.deepEqual(await readStars(tab), ["solid", "solid", "solid"])
}

function launch(address, meters, lift, parachute) {
  return { address, settings: { release: meters / 300, lift, parachute } }
}

const miss = launch("saltmarsh", 600, 9, 1)
const deliveries = [
  launch("pumice_green", 1500, 5, 6), launch("gull_quay", 2100, 3, 9), launch("great_kettle", 2400, 6, 5),
  launch("windlass", 2700, 3, 5), launch("saltmarsh", 900, 5, 6),
]
const triesByStars = [[miss], deliveries.slice(0, 4), [miss, miss, ...deliveries], deliveries]

function solidFirst(count, outOf) {
  return Array.from({ length: outOf }, (_, i) => i < count ? "solid" : "outline")
}

// The ordinary look gives each of these by color alone.
async function readEveryCount(tab) {
  for (const [stars, launches] of triesByStars.entries()) {
    await tab.openSave({ launches, best_stars: 2, is_called_off: true })
    assert.deepEqual(await readStars(tab), solidFirst(stars, 3))
  }

  for (const flown of [7, 3, 0]) {
    await tab.openSave({ launches: Array(flown).fill(miss) })
    assert.deepEqual(await readShapes(tab, ".supply i"), solidFirst(8 - flown, 8))
  }

  for (let rows = 2; rows <= 10; rows++) {
    await tab.setBalloon(300 * rows, 5, 4)
    assert.deepEqual(await readBar(tab), Array.from({ length: 10 }, (_, row) => row < rows))
  }
}

for (const scheme of ["light", "dark"]) {
  await withGame({ width: 1366, height: 768 }, async tab => {
    await tab.send("Emulation.setEmulatedMedia", {
      features: [{ name: "forced-colors", value: "active" }, { name: "prefers-color-scheme", value: scheme }],
    })
    await playDayOne(tab)
    await readEveryCount(tab)
  })
}
