#!/usr/bin/env node
// Only the mouse's left button scratches.
import assert from "node:assert/strict"
import { withChromium } from "./support/chromium.mjs"

await withChromium([], async open => {
  const tab = await open()
  const stroke = [await tab.slabPixel([-25, -30]), await tab.slabPixel([-25, 11])]
  for (const [button, left] of [["right", "80 mm"], ["left", "40 mm"]]) {
    await tab.mouse(stroke, button)
    assert.equal(await tab.text("#scratch-left"), left)
  }
})
