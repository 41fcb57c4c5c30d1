#!/usr/bin/env node
// Checks that no forecast moves a button or outgrows its card, by touch and by mouse. It tries
// every width from 320 to 1,000 pixels, and every twentieth from there to 1,920, where the card's
// own width no longer changes. A page test would take too long over that many.
import assert from "node:assert/strict"
import { close, openBlankTab, page, waitFor } from "./browser/chromium.mjs"

// These have each kind of forecast, with the longest numbers that have been found for it.
// src/samples.tests says more about the long ones.
const dances = [
  "8.hill.5",
  "8.hill.5.partners.cross.along",
  "16.bells.1.chain.cast.cross.along.chain.partners.partners.ends.cast.partners.cast.ends",
  "16.twinkle.1.star.ends.cast.chain.star.star.star",
  "16.twinkle.11.chain.corners.ends.cross.chain.ends.cast.corners.chain",
  "16.hill.4.cast.partners.chain.ends.cross.cast.mirror.corners.corners",
  "16.twinkle.5.cast.corners.partners.cast.cross.cast.corners.partners.corners",
  "8.hill.1.partners.chain.corners",
]

// A change of dance also replaces the line under the floor. It would take hours of dancing to reach
// that line's longest wording, so it's written in.
const longestDetail = "Round 2,929, same as round 1,000 · 16 of 16 in place · spotlight counterclockwise"

// This runs in the browser. It opens the dance in a frame, which can be resized and measured at
// once, and returns what it finds at each width.
async function measure(address, detail) {
  const frame = Object.assign(document.createElement("iframe"), { src: address, height: 844 })
  document.body.replaceChildren(frame)
  while (!frame.contentDocument.querySelector(".figures")) await new Promise(requestAnimationFrame)
  await new Promise(requestAnimationFrame)

  // This saves time, and moves nothing: it hides the drawings' insides and all that's further down.
  const all = selector => [...frame.contentDocument.querySelectorAll(selector)]
  for (const it of all("svg > *, .figures ~ *, .desk > :last-child, .desk ~ *")) it.style.display = "none"

  if (detail) all(".detail")[0].textContent = detail
  const [buttons, [card], parts] = [".commands button, .figures button", ".forecast", ".forecast *"].map(all)
  const found = []
  for (let width = 320; width <= 1920; width += width < 1000 ? 1 : 20) {
    frame.width = width
    const places = buttons.map(it => it.getBoundingClientRect()).flatMap(it => [it.x, it.y])
    const room = card.getBoundingClientRect()
    const fits = parts
      .map(it => it.getBoundingClientRect())
      .every(it => it.top >= room.top && it.bottom <= room.bottom && it.right <= room.right)
    found.push({ width, places, fits })
  }

  return { found, isTouch: frame.contentWindow.matchMedia("(pointer: coarse)").matches, words: card.innerText }
}

async function check(hasTouch) {
  const run = await openBlankTab({ hasTouch })
  await run(`location.href = "${page}frame"`)
  await waitFor(run, `!!document.querySelector("h2")`)

  const [faulty, forecasts] = [new Set(), new Set()]
  let first
  for (const dance of dances) {
    const detail = dance === dances.at(-1) ? longestDetail : ""
    const { found, isTouch, words } = await run(`(${measure})("${page}#${dance}", "${detail}")`)
    assert.equal(isTouch, hasTouch)
    forecasts.add(words)
    first ??= found
    for (const [i, { width, places, fits }] of found.entries()) {
      if (!fits || places.some((it, j) => Math.abs(it - first[i].places[j]) >= 0.5)) faulty.add(width)
    }
  }

  assert.equal(forecasts.size, dances.length, "each dance was opened")
  console.log(`By ${hasTouch ? "touch" : "mouse"}, ${faulty.size} of ${first.length} widths are faulty`)
  return [...faulty].join(" ")
}

try {
  assert.deepEqual({ touch: await check(true), mouse: await check(false) }, { touch: "", mouse: "" })
} finally {
  await close()
}
