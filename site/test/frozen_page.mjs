#!/usr/bin/env node
// Checks Undo and Redo across visits to another site, in the built page. A browser freezes the page
// that's left and wakes it at Back, with what it knew then. A page test can't do this.
import assert from "node:assert/strict"
import { setTimeout as sleep } from "node:timers/promises"
import { close, openBlankTab, otherSite, page, waitFor } from "./browser/chromium.mjs"

// The address and the first heading, which on the page is the forecast's.
const showing = `location.href + " " + document.querySelector("h2")?.textContent`
const button = name => `[...document.querySelectorAll("button")].find(it => it.textContent === "${name}")`
const [undo, redo] = [button("Undo"), button("Redo")]

async function openTab() {
  const run = await openBlankTab()

  async function step(expression, expected) {
    await run(expression)
    await waitFor(run, showing, expected)

    // A move that's made while a page is loading would replace its entry in the history.
    await sleep(500)
  }

  return { run, step, visit: place => step(`location.href = "${place.split(" ")[0]}"`, place) }
}

const first = `${page}#8.hill.5.partners.cross.along Home after 4 rounds`
const second = `${page}#12.bells.5.cast.star.mirror.chain.ends Home after 12 rounds`
const third = `${page}#10.bells.nobody.star Home after 3 rounds`
const changed = `${page}#10.bells.nobody.star.star Home after 3 rounds`

// Opens two dances in a new tab, and then goes to the other site.
async function leavePage(prepare = "") {
  const tab = await openTab()
  await tab.visit(first)
  await tab.visit(second)
  await tab.run(`window.isFirstLoad = true; ${prepare}`)
  await tab.visit(`${otherSite} Another site`)
  return tab
}

async function checkSteps({ run, step }, dances) {
  for (const dance of dances) await step(`${undo}.click()`, dance)
  assert.ok(await run(`${undo}.disabled`), "there are no other steps")
}

try {
  console.log("Coming straight back")
  let tab = await leavePage()
  await tab.step("history.back()", second)
  assert.ok(await tab.run("window.isFirstLoad"), "the page was woken, and not loaded again")
  await checkSteps(tab, [first])

  console.log("Coming back with something to redo, by Back and by a link to the same dance")
  for (const comeBack of ["history.back()", `location.href = "${first.split(" ")[0]}"`]) {
    await tab.visit(`${otherSite} Another site`)
    await tab.step(comeBack, first)
    await tab.step(`${redo}.click()`, second)
    await checkSteps(tab, [first])
  }

  for (const [distance, reached] of [[2, second], [3, first]]) {
    console.log(`Following a link from the other site, and going back ${distance} pages`)
    tab = await leavePage()
    await tab.visit(third)
    await tab.step(`document.querySelector("[aria-label='Call Star of three']").click()`, changed)
    await tab.step(`history.go(-${distance})`, reached)
    await tab.step(`history.go(${distance})`, changed)
    await checkSteps(tab, [reached, changed, third, second, first])
  }

  console.log("Imitating a browser that wakes the page after a later load has saved")
  const saved = JSON.stringify({ links: [first, second, third].map(it => it.split(/[# ]/)[1]) })
  tab = await leavePage(`onpagehide = () => sessionStorage.setItem("undo", '${saved}')`)
  await tab.step("history.back()", second)
  assert.ok(await tab.run("window.isFirstLoad"), "the page was woken, and not loaded again")
  await checkSteps(tab, [third, second, first])
} finally {
  await close()
}
