#!/usr/bin/env node
// Asks for offers in the built page, on a network that goes bad once the page has loaded. A page
// test can't do this, since it never fetches the worker's script.
import assert from "node:assert/strict"
import { setTimeout as sleep } from "node:timers/promises"
import { close, network, openDance } from "./browser/chromium.mjs"
import { askForOffers, heavyDances, openAndPlay, pressAsk } from "./browser/offers.mjs"

const usualOffers = [
  "Replace figure 3 with Swap corners 8 rounds",
  "Replace figure 3 with Head to foot 8 rounds",
  "Replace figure 4 with Cast off 8 rounds",
  "Remove figure 3 4 rounds",
  "Remove figure 4 4 rounds",
]

const pickDev = `document.querySelectorAll(".choice")[4].click()`
const offers = `[...document.querySelectorAll(".offer")].map(it => it.textContent)`
const screen = `location.href + performance.timeOrigin + document.body.innerText`

// This has what's needed to finish each response that's being held.
const held = []
const stall = (response, body) => held.push(() => response.end(body))

// These are the other things that a network can do with a request.
const faults = {
  "stops halfway": (response, body) => {
    response.write(body.slice(0, 100))
    held.push(() => response.end(body.slice(100)))
  },
  "breaks off halfway": (response, body) => response.write(body.slice(0, 100), () => response.destroy()),
  "answers after a second": (response, body) => setTimeout(() => response.end(body), 1000),
  "answers after two seconds": (response, body) => setTimeout(() => response.end(body), 2000),
  "stalls, and refuses in the end": response => held.push(() => response.destroy()),
  "answers with a sign-in page": response => response.setHeader("content-type", "text/html").end("<p>"),
  "answers with an empty script": response => response.end(),
}

let hasMetFault

async function openWithFault(fault) {
  const run = await openDance("8.hill.5.partners.cross.along.mirror")
  hasMetFault = false
  network.fault = (response, body) => {
    hasMetFault ||= response.req.url.endsWith(".js")
    fault(response, body)
  }

  return run
}

async function recover(run) {
  assert.ok(hasMetFault, "the worker's script was asked for")
  const before = await run(screen)
  network.fault = null
  for (const finish of held.splice(0)) finish()
  await sleep(1000)
  assert.equal(await run(screen), before, "nothing changes when the network recovers")
}

try {
  for (const dance of heavyDances) {
    console.log(`Asking about ${dance} while it plays, with a network and then with none`)
    const online = await askForOffers(await openAndPlay(dance))
    const run = await openAndPlay(dance)
    network.fault = response => response.destroy()
    const offline = await askForOffers(run)
    network.fault = null
    assert.ok(offline.isPlaying, "the dance goes on")
    assert.ok(online.isFromWorker && !offline.isFromWorker, "with no network, the page searches by itself")
    assert.deepEqual(offline.offers, online.offers)
  }

  console.log("Asking twice on a stalled network")
  let run = await openWithFault(stall)
  assert.deepEqual((await askForOffers(run)).offers, usualOffers)
  await run(pickDev)
  assert.equal((await askForOffers(run)).offers[0], "Remove figure 4 8 rounds")
  await recover(run)

  console.log("Asking again and again")
  run = await openWithFault(stall)
  assert.deepEqual((await askForOffers(run, { isImpatient: true })).offers, usualOffers)
  await recover(run)

  for (const [name, fault] of Object.entries(faults)) {
    console.log(`Asking on a network that ${name}`)
    run = await openWithFault(fault)
    assert.deepEqual((await askForOffers(run)).offers, usualOffers)
    await recover(run)
  }

  console.log("Changing the dance while the question waits")
  run = await openWithFault(stall)
  await run(pressAsk)
  await sleep(300)
  await run(pickDev)
  await sleep(10_000)
  await recover(run)
  assert.deepEqual(await run(offers), [])
} finally {
  await close()
}
