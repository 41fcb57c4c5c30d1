// Asks for offers in the built page.
import assert from "node:assert/strict"
import { setTimeout as sleep } from "node:timers/promises"
import { openDance } from "./chromium.mjs"

// The first has a full round. The second's changes take the most rounds in all, of the many
// dances that a search has tried.
export const heavyDances = [
  "16.hill.8.cast.mirror.partners.corners.partners.mirror.cross.along.ends.partners.along.ends",
  "16.hill.8.mirror.along.chain.cast.mirror.along.cross.corners.star.mirror.mirror",
]

export const pressAsk = `document.querySelector("form button").click()`

export async function openAndPlay(link) {
  const run = await openDance(link)
  await run(`document.querySelector(".play").click()`)
  await sleep(1000)
  return run
}

// This runs in the page. It asks, and watches until there's an answer.
async function askAndWatch(ask, isImpatient) {
  let isFromWorker = false
  window.Worker = class extends Worker {
    constructor(...given) {
      super(...given)
      this.addEventListener("message", () => (isFromWorker = true))
    }
  }

  const start = performance.now()
  let [last, longestGap] = [start, 0]
  ask()
  const askingAgain = isImpatient ? setInterval(ask, 100) : null
  while (!document.querySelector(".offer") && last - start < 10_000) {
    await new Promise(requestAnimationFrame)
    longestGap = Math.max(longestGap, performance.now() - last)
    last = performance.now()
  }

  clearInterval(askingAgain)
  const texts = selector => [...document.querySelectorAll(selector)].map(it => it.textContent)
  const isPlaying = texts(".play").join() === "Pause"
  return { offers: texts(".offer"), isPlaying, isFromWorker, time: last - start, longestGap }
}

// Fails unless five offers show within five seconds of first asking. An impatient caller keeps asking.
export async function askForOffers(run, { isImpatient = false } = {}) {
  const answer = await run(`(${askAndWatch})(() => ${pressAsk}, ${isImpatient})`)
  console.log(`${answer.time.toFixed()} ms, and at most ${answer.longestGap.toFixed()} ms between frames`)
  assert.ok(answer.time < 5000, "the answer comes within five seconds")
  assert.equal(answer.offers.length, 5)
  return answer
}
