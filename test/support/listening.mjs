// Hears which sounds the page makes.
import { wait } from "./chromium.mjs"

// Runs in the page before it loads, and notes each sound that's started, and each that's played to
// its end.
export function listen() {
  window.started = []
  window.played = []
  for (const Source of [AudioBufferSourceNode, OscillatorNode]) {
    const start = Source.prototype.start
    Source.prototype.start = function (when, offset, length) {
      const name = { 0.025: "click", 0.09: "scrape" }[length] ?? "other"
      started.push(name)
      this.addEventListener("ended", () => played.push(name))
      start.apply(this, arguments)
    }
  }
}

export async function playedSoFar(tab) {
  await wait(1500)
  return tab.run(() => played.splice(0))
}
