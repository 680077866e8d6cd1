#!/usr/bin/env node
// A sound is played when it's due, or not at all.
import assert from "node:assert/strict"
import { wait, withChromium } from "./support/chromium.mjs"

// Notes each sound that's played to its end.
function listen() {
  window.played = []
  for (const Source of [AudioBufferSourceNode, OscillatorNode]) {
    const start = Source.prototype.start
    Source.prototype.start = function (when, offset, length) {
      const name = { 0.025: "click", 0.09: "scrape" }[length] ?? "other"
      this.addEventListener("ended", () => played.push(name))
      start.apply(this, arguments)
    }
  }
}

async function playedSoFar(tab) {
  await wait(1500)
  return tab.run(() => played.splice(0))
}

async function scratchByFinger(tab, x) {
  const points = [-30, -20, -10, 0, 11].map(y => tab.slabPixel([x, y]))
  await tab.touch(await Promise.all(points))
}

await withChromium(["--autoplay-policy=document-user-activation-required"], async open => {
  const openListening = () => open(async tab => {
    await tab.send("Emulation.setTouchEmulationEnabled", { enabled: true })
    await tab.send("Page.addScriptToEvaluateOnNewDocument", { source: `(${listen})()` })
  })

  // The browser allows no sound until a finger has been lifted.
  const tab = await openListening()
  await scratchByFinger(tab, -25)
  assert.equal(await tab.text("#scratch-left"), "40 mm")
  await wait(500)
  await tab.touch([await tab.buttonPixel("Turn right")])
  assert.equal(await tab.text("#angle"), "5°")
  assert.deepEqual(await playedSoFar(tab), ["click"])
  await scratchByFinger(tab, -15)
  assert.deepEqual(new Set(await playedSoFar(tab)), new Set(["scrape"]))
})
