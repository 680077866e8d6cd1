#!/usr/bin/env node
// Mute silences every sound, and saves none up for later.
import assert from "node:assert/strict"
import { wait, withChromium } from "./support/chromium.mjs"
import { listen } from "./support/listening.mjs"

await withChromium([], async open => {
  const tab = await open(async tab => {
    await tab.setReducedMotion(false)
    await tab.send("Page.addScriptToEvaluateOnNewDocument", { source: `(${listen})()` })
  })

  const startedSoFar = () => tab.run(() => started.splice(0))

  // A browser that's slow to start its sound may drop the very first one.
  await tab.click("Turn left")
  await startedSoFar()
  await tab.click("Turn right")
  assert.deepEqual(await startedSoFar(), ["click"])

  await tab.click("Mute")
  await tab.drag([-25, -30], [-25, 11])
  await tab.click("Turn right", "Press")
  while (await tab.text(".main-button") !== "Try again") await wait(100)
  assert.deepEqual([await tab.text("#scratch-left"), await tab.text("#angle")], ["40 mm", "5°"])
  await tab.click("Try again", "Mute")
  assert.deepEqual(await startedSoFar(), [])

  await tab.click("Turn right")
  assert.deepEqual(await startedSoFar(), ["click"])
})
