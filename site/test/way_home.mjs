#!/usr/bin/env node
// Times the search for a way home, in the built page. A page test can't do this, since it has no
// real worker and no real clock.
import assert from "node:assert/strict"
import { setTimeout as sleep } from "node:timers/promises"
import { close, network, openBlankTab, page } from "./browser/chromium.mjs"

// The first has a full round. The second's changes take the most rounds in all, of the many
// dances that a search has tried.
const dances = [
  "16.hill.8.cast.mirror.partners.corners.partners.mirror.cross.along.ends.partners.along.ends",
  "16.hill.8.mirror.along.chain.cast.mirror.along.cross.corners.star.mirror.mirror",
]

// This runs in the page. It asks while the dance plays, and watches until there's an answer.
async function ask() {
  let isFromWorker = false
  window.Worker = class extends Worker {
    constructor(...given) {
      super(...given)
      this.addEventListener("message", () => (isFromWorker = true))
    }
  }

  const start = performance.now()
  let [last, longestGap] = [start, 0]
  document.querySelector("form button").click()
  while (!document.querySelector(".offer") && last - start < 10_000) {
    await new Promise(requestAnimationFrame)
    longestGap = Math.max(longestGap, performance.now() - last)
    last = performance.now()
  }

  const texts = selector => [...document.querySelectorAll(selector)].map(it => it.textContent)
  return { offers: texts(".offer"), play: texts(".play"), isFromWorker, time: last - start, longestGap }
}

async function askAbout(dance, isOffline) {
  const run = await openBlankTab()
  await run(`location.href = "${page}#${dance}"`)
  const isReady = `document.querySelectorAll(".guest").length === 16`
  for (let tries = 0; tries < 300 && !(await run(isReady)); tries++) await sleep(100)
  await run(`document.querySelector(".play").click()`)
  await sleep(1000)
  if (isOffline) network.fault = response => response.destroy()
  const answer = await run(`(${ask})()`)
  network.fault = null
  console.log(`${answer.time.toFixed()} ms, and at most ${answer.longestGap.toFixed()} ms between frames`)
  assert.ok(answer.time < 5000, "the answer comes within five seconds")
  assert.deepEqual(answer.play, ["Pause"])
  assert.equal(answer.isFromWorker, !isOffline)
  assert.equal(answer.offers.length, 5)
  return answer.offers
}

try {
  for (const dance of dances) {
    console.log(`Asking about ${dance}, with and without a network`)
    assert.deepEqual(await askAbout(dance, false), await askAbout(dance, true))
  }
} finally {
  await close()
}
