#!/usr/bin/env node
// A tap on a button counts, however fast the finger was going when it last left the screen.
import assert from "node:assert/strict"
import { withChromium } from "./support/chromium.mjs"

await withChromium([], async open => {
  const tab = await open(tab => tab.send("Emulation.setTouchEmulationEnabled", { enabled: true }))
  await tab.swipe([-30, -20, -10, 0, 11].map(y => [-25, y]), 8)
  assert.equal(await tab.text("#scratch-left"), "40 mm")
  await tab.tap("Turn right")
  assert.equal(await tab.text("#angle"), "5°")
})
