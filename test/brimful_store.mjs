#!/usr/bin/env node
// A store that's really full still lets a text be replaced by one as long. So a turn could be saved
// there, and an earlier star not.
import assert from "node:assert/strict"
import { withChromium } from "./support/chromium.mjs"

function fillToTheBrim() {
  let size = 0
  for (let step = 2 ** 24; step >= 1; step /= 2) {
    try {
      localStorage.setItem("filler", "x".repeat(size + step))
      size += step
    } catch {}
  }
}

const savedTry = () => localStorage.getItem("try/2")

await withChromium([], async open => {
  const tab = await open()
  await tab.click("No. 2,", "Turn right", "No. 1,")
  await tab.run(fillToTheBrim)
  await tab.drag([0, -110], [110, 0])
  await tab.click("Press", "Next feud")
  const turnedOnce = await tab.run(savedTry)
  await tab.press("d")
  assert.equal(await tab.text("#angle"), "10°")
  assert.equal(await tab.run(savedTry), turnedOnce, "a move was saved ahead of a star")

  await tab.run(() => localStorage.removeItem("filler"))
  await tab.press("d")
  await tab.reload()
  assert.equal(await tab.text("#angle"), "15°")
  assert.equal(await tab.run(() => document.querySelectorAll(".house:first-child .earned").length), 3)
})
