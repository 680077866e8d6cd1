#!/usr/bin/env node
// With the browser's font at up to 24 pixels, everything can be read and clicked, if need be by
// scrolling.
import assert from "node:assert/strict"
import { withChromium } from "./support/chromium.mjs"

// Runs in the page, and returns where the slab is and what's wrong with the view.
function inspect() {
  const faults = new Set()
  const all = selector => [...document.querySelectorAll(selector)]
    .filter(it => it.checkVisibility({ visibilityProperty: true }))
  const box = it => it.getBoundingClientRect()
  const name = it => it.ariaLabel ?? (it.textContent.slice(0, 16) || it.className)
  const overlaps = (a, b) =>
    Math.min(a.right, b.right) - Math.max(a.left, b.left) > 0.5
    && Math.min(a.bottom, b.bottom) - Math.max(a.top, b.top) > 0.5

  // At the end of the page, the controls are in their own place and not over anything else.
  scrollTo(0, 1e6)
  const parts = all("#slab, .note, .neighbor, .gauge, .study-bar p, h1, .masthead button, .controls button")
  for (const [index, part] of parts.entries()) {
    const { left, right, top } = box(part)
    if (left < 0 || right > innerWidth + 0.5 || top + scrollY < 0) faults.add(`${name(part)} is off the page`)
    if (part.scrollWidth > part.clientWidth + 1) faults.add(`${name(part)} is too narrow for its words`)
    for (const other of parts.slice(0, index)) {
      if (overlaps(box(part), box(other))) faults.add(`${name(part)} overlaps ${name(other)}`)
    }
  }

  if (document.documentElement.scrollWidth > innerWidth) faults.add("the page scrolls sideways")

  const needed = document.querySelector("dialog[open]")
    ? "dialog button"
    : "button, input, .gauge b, .note > *, .neighbor :is(h2, p, q, li)"
  for (const part of all(needed)) {
    const canBeSeen = ["center", "start"].some(block => {
      part.scrollIntoView({ block })
      const { x, y, width, height } = box(part)
      return part.contains(document.elementFromPoint(x + width / 2, y + height / 2))
    })

    if (!canBeSeen) faults.add(`${name(part)} is covered`)
  }

  scrollTo(0, 0)
  const slab = box(document.querySelector("#slab"))
  return { slab: [slab.x, slab.y, slab.width, slab.height].join(), faults: [...faults] }
}

const screens = [
  [1366, 657], [1280, 632], [1366, 768], [844, 390], [360, 640],
  [320, 568], [390, 800], [667, 375], [768, 1024], [1024, 600], [1920, 950],
]

// Each layout is tightest at the least width that it's given. These are in ems.
const leastWidths = [21, 22.5, 28, 35, 46.25, 50.1, 55, 68.8]

const views = [
  ...[20, 24].flatMap(font => screens.map(([width, height]) => ({ font, width, height }))),
  ...[17, 24].flatMap(font => leastWidths.flatMap(ems =>
    [320, 600, 40 * font].map(height => ({ font, width: Math.ceil(ems * font), height })))),
]

// Each state is reached from the one before.
const states = {
  opened: [],
  missed: ["Press"],
  mended: ["Try again"],
  studied: ["Study"],
  asked: ["Done", "Hint"],
  hinted: ["Show the angle"],
  won: ["Hint", "Show the scratch", "Press"],
  helped: ["How to play"],
}

async function show(tab, { font, width, height }) {
  await tab.send("Page.setFontSizes", { fontSizes: { standard: font } })
  await tab.resize(width, height)
}

await withChromium([], async open => {
  const faults = []

  // The first feud has the longest tip, and the last has the most wishes.
  for (const feud of [1, 12]) {
    const tab = await open(), slabs = new Map()
    await tab.click(`No. ${feud},`)
    for (const [state, clicks] of Object.entries(states)) {
      await show(tab, { font: 16, width: 1366, height: 768 })
      await tab.click(...clicks)
      for (const view of views) {
        await show(tab, view)
        const { slab, faults: found } = await tab.run(inspect)
        if (!slabs.has(view)) slabs.set(view, slab)
        if (slab !== slabs.get(view)) found.push("the slab has moved")
        const where = `No. ${feud}, ${state}, ${view.font} px in ${view.width}×${view.height}`
        if (found.length > 0) faults.push(`${where}: ${found.join("; ")}`)
      }
    }
  }

  assert(faults.length === 0, `${faults.length} views have faults:\n${faults.join("\n")}`)
})
