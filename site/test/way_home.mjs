#!/usr/bin/env node
// Times the search for a way home, in the built page and on a good network. A page test can't do
// this, since it has no real worker and no real clock. weak_signal.mjs has the bad networks.
import assert from "node:assert/strict"
import { close } from "./browser/chromium.mjs"
import { askForOffers, heavyDances, openAndPlay } from "./browser/offers.mjs"

try {
  for (const dance of heavyDances) {
    console.log(`Asking about ${dance} while it plays`)
    const { isPlaying, isFromWorker } = await askForOffers(await openAndPlay(dance))
    assert.ok(isPlaying, "the dance goes on")
    assert.ok(isFromWorker, "the worker answers")
  }
} finally {
  await close()
}
