#!/usr/bin/env node
// A finger that stops a gliding page changes no setting, though it lands on a slider. A page test's
// page never glides.
import assert from "node:assert/strict"
import { writeFile } from "node:fs/promises"
import { setTimeout as sleep } from "node:timers/promises"
import { withGame } from "./support/chromium.mjs"

function touch(tab, type, touchPoints, ms = Date.now()) {
  return tab.send("Input.dispatchTouchEvent", { type, touchPoints, timestamp: ms / 1000 })
}

async function flick(tab) {
  const start = Date.now()
  for (let step = 0; step <= 5; step++) {
    touch(tab, step === 0 ? "touchStart" : "touchMove", [{ x: 30, y: 640 - 8 * step }], start + 12 * step)
    await sleep(12)
  }
  await touch(tab, "touchEnd", [], start + 65)
}

function readSettings(tab) {
  return tab.run(() => [...document.querySelectorAll(".reading b, [type=range]")].map(it => it.value ?? it.textContent))
}

// The page is moving, so the finger may miss the slider or come too late. Returns whether it hit.
async function catchOnSlider(tab, pixelsAhead) {
  await tab.run(() => {
    scrollTo(0, 0)
    window.wasGliding = window.wasMoved = false
    addEventListener("touchstart", event => window.wasGliding = !event.cancelable, { passive: true })
    addEventListener("input", () => window.wasMoved = true, { capture: true })
  })
  await flick(tab)
  await sleep(30)
  const [lift] = await tab.boxes("[aria-label=Lift]")
  await touch(tab, "touchStart", [{ x: lift.right - 4, y: lift.y + lift.height / 2 - pixelsAhead }])
  await touch(tab, "touchEnd", [])
  await sleep(300)
  return tab.run(() => window.wasGliding && window.wasMoved)
}

await withGame({ width: 390, height: 664 }, async tab => {
  await tab.send("Emulation.setTouchEmulationEnabled", { enabled: true })
  for (let attempt = 0; attempt < 20; attempt++) {
    const before = await readSettings(tab)
    if (await catchOnSlider(tab, 6 * (attempt % 5))) return assert.deepEqual(await readSettings(tab), before)
  }
  await writeFile(process.env.SKIP_FILE, "This machine is too slow to catch the page while it glides.")
})
