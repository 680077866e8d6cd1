#!/usr/bin/env node
// A tap on a button counts, however fast the finger was going when it last left the screen.
import assert from "node:assert/strict"
import { withChromium } from "./support/chromium.mjs"

const line = ([x, y], [endX, endY]) =>
  [0, 0.25, 0.5, 0.75, 1].map(part => [x + (endX - x) * part, y + (endY - y) * part])

const onBoard = (from, to) => (tab, gap) => tab.swipe(line(from, to), gap)

// The ends are in parts of the element's width and height.
const across = (selector, from, to) => async (tab, gap) => {
  const box = await tab.run(selector => document.querySelector(selector).getBoundingClientRect().toJSON(), selector)
  await tab.touch(line(from, to).map(([x, y]) => ({ x: box.x + x * box.width, y: box.y + y * box.height })), gap)
}

// Each has the clicks that lead to it from the one before, and words that show that it was followed.
const drags = [
  { name: "a scratch", drag: onBoard([-25, -30], [-25, 11]), shows: /Scratch left (40|0) mm/ },
  { name: "a move", clicks: ["Move"], drag: onBoard([0, 0], [-10, 0]) },
  { name: "a turn of the ring", drag: onBoard([110, 0], [95, 55]), shows: /Angle (30|60|90)°/ },
  { name: "a turn by the slider", drag: across("input", [0.3, 0.5], [1, 0.5]), shows: /Angle 355°/ },
  { name: "a drag over the plates", clicks: ["Wipe", "Press"], drag: onBoard([-40, 0], [40, 20]) },
  { name: "a question in Study", clicks: ["Study"], drag: onBoard([0, 40], [0, -40]) },
]

await withChromium([], async open => {
  const openForFingers = () => open(tab => tab.send("Emulation.setTouchEmulationEnabled", { enabled: true }))

  const tab = await openForFingers()
  await tab.swipe(line([-25, -30], [-25, 11]), 8)
  assert.equal(await tab.text("#scratch-left"), "40 mm")
  await tab.tap("Turn right")
  assert.equal(await tab.text("#angle"), "5°")

  const game = await openForFingers(), lost = []
  const isMuted = () => game.run(() => document.querySelector("[aria-label=Mute]").ariaPressed)
  for (const { name, clicks = [], drag, shows } of drags) {
    await game.click(...clicks)
    for (const gap of [2, 16, 100]) {
      const before = await isMuted()
      await drag(game, gap)
      if (shows) assert.match(await game.text(".controls"), shows)
      await game.tap("Mute")
      if (await isMuted() === before) lost.push(`${name}, at ${gap} ms a step`)
    }
  }

  assert(lost.length === 0, `a tap was lost after:\n${lost.join("\n")}`)
})
