#!/usr/bin/env node
// A sound is played when it's due, or not at all.
import assert from "node:assert/strict"
import { wait, withChromium } from "./support/chromium.mjs"
import { listen, playedSoFar } from "./support/listening.mjs"

// Lets the test stop the sound as a phone call would, and measure what comes out afterward.
function addInterruptions() {
  const { connect, disconnect } = AudioNode.prototype, { resume } = AudioContext.prototype
  const outputs = new Set()
  let context, meter, allowed = Promise.resolve(), allow

  AudioContext.prototype.resume = function () { return allowed.then(() => resume.call(this)) }
  AudioNode.prototype.connect = function (to) {
    if (to === this.context.destination) {
      context = this.context
      outputs.add(this)
      if (meter) connect.call(this, meter)
    }

    return connect.apply(this, arguments)
  }

  AudioNode.prototype.disconnect = function () {
    outputs.delete(this)
    disconnect.apply(this, arguments)
  }

  window.interrupt = () => {
    allowed = new Promise(done => { allow = done })
    return context.suspend()
  }

  // Allows sound again, and starts to measure it.
  window.carryOn = () => {
    meter = new AnalyserNode(context, { fftSize: 32768 })
    for (const output of outputs) connect.call(output, meter)
    allow()
    return context.resume()
  }

  window.isAnythingHeard = async () => {
    const samples = new Float32Array(meter.fftSize)
    for (let look = 0; look < 12; look++) {
      await new Promise(done => setTimeout(done, 100))
      meter.getFloatTimeDomainData(samples)
      if (samples.some(sample => sample !== 0)) return true
    }

    return false
  }
}

const scratchByFinger = (tab, x) => tab.swipe([-30, -20, -10, 0, 11].map(y => [x, y]))

await withChromium(["--autoplay-policy=document-user-activation-required"], async open => {
  const openWith = script => open(async tab => {
    await tab.send("Emulation.setTouchEmulationEnabled", { enabled: true })
    await tab.send("Page.addScriptToEvaluateOnNewDocument", { source: `(${script})()` })
  })

  // The browser allows no sound until a finger has been lifted.
  const tab = await openWith(listen)
  await scratchByFinger(tab, -25)
  assert.equal(await tab.text("#scratch-left"), "40 mm")
  await wait(500)
  await tab.tap("Turn right")
  assert.equal(await tab.text("#angle"), "5°")
  assert.match((await playedSoFar(tab)).join(), /^(click)?$/)
  await scratchByFinger(tab, -15)
  assert.deepEqual(new Set(await playedSoFar(tab)), new Set(["scrape"]))

  const game = await openWith(addInterruptions)
  const interrupt = () => game.run(() => window.interrupt())
  async function expectSilenceAfterward(sounds) {
    await wait(400)
    await game.run(() => carryOn())
    assert(!await game.run(() => isAnythingHeard()), `${sounds} played late`)
  }

  await game.click("Turn right")
  await game.setReducedMotion(false)
  for (const [sounds, makeThem] of Object.entries({
    "a click": () => game.press("a"),
    "a scrape": () => game.drag([-25, -30], [-25, 11]),
    "a crack and a grumble": () => game.press("p").then(() => wait(3500)),
    "a cheer": async () => {
      await game.setReducedMotion(true)
      await game.click("Try again", "Wipe")
      await game.drag([0, -110], [110, 0])
      await game.press("p")
    },
  })) {
    await interrupt()
    await makeThem()
    await expectSilenceAfterward(sounds)
  }

  await game.click("Replay")
  await game.drag([0, -110], [110, 0])
  await game.press("p")
  await interrupt()
  await expectSilenceAfterward("the rest of a cheer")
  assert.equal(await game.text(".note p"), "3 stars, for 1 press.")
  await game.click("Replay")
  const isHeard = game.run(() => isAnythingHeard())
  await game.press("d")
  assert(await isHeard, "the sound didn't come back")
})
