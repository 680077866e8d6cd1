#!/usr/bin/env node
// After the browser resets its graphics, the player sees what they saw before.
import assert from "node:assert/strict"
import { wait, withChromium } from "./support/chromium.mjs"

// The canvases have to be on the GPU for its crash to take them, and a few crashes mustn't end that.
const flags = [
  "--use-angle=swiftshader", "--enable-unsafe-swiftshader", "--enable-gpu-rasterization",
  "--ignore-gpu-blocklist", "--disable-gpu-process-crash-limit",
]

// A small copy of each canvas. Reading one directly would take it off the GPU.
function pictures() {
  return [...document.querySelectorAll("canvas")].map(canvas => {
    const pen = new OffscreenCanvas(260, 240).getContext("2d", { willReadFrequently: true })
    pen.drawImage(canvas, 0, 0, 260, 240)
    return { name: canvas.id || canvas.className, pixels: [...pen.getImageData(0, 0, 260, 240).data] }
  })
}

function watchForRestoring() {
  window.restored = Promise.all([...document.querySelectorAll("canvas")].map(canvas =>
    new Promise(done => canvas.addEventListener("contextrestored", () => done(), { once: true }))))
}

await withChromium(flags, async (open, sendToBrowser) => {
  const tab = await open()

  async function expectSameAfterReset(state) {
    await wait(500)
    const [before, words] = [await tab.run(pictures), await tab.text(".game")]
    await tab.run(watchForRestoring)
    await sendToBrowser("Browser.crashGpuProcess")
    await tab.run(() => window.restored)
    await tab.drawn()

    for (const [index, { name, pixels }] of (await tab.run(pictures)).entries()) {
      assert(before[index].pixels.some(value => value > 0), `${state}: the ${name} was blank`)
      const changed = pixels.filter((value, at) => value !== before[index].pixels[at]).length
      assert.equal(changed, 0, `${state}: the ${name} looks different`)
    }

    assert.equal(await tab.text(".game"), words)
  }

  await tab.drag([-25, -30], [-25, 11])
  assert.equal(await tab.text("#scratch-left"), "40 mm")
  await expectSameAfterReset("scratched")
  await tab.press("ArrowUp", " ", "ArrowRight")
  await expectSameAfterReset("aiming")
  await tab.click("Press")
  await expectSameAfterReset("on the plates")
  await tab.click("Try again")
  await expectSameAfterReset("mended")
  await tab.click("Study")
  await tab.drag([-25, -10])
  assert.match(await tab.text(".note p"), /^This way is harder/)
  await expectSameAfterReset("in Study")
  await tab.click("No. 12,")
  await expectSameAfterReset("in another feud")
})
