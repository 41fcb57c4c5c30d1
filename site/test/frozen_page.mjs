#!/usr/bin/env node
// Checks Undo across visits to another site, in the built page. A browser freezes the page that's
// left and wakes it at Back, with what it knew then. A page test can't do this.
import assert from "node:assert/strict"
import { spawn } from "node:child_process"
import { once } from "node:events"
import { existsSync, mkdtempSync, readFileSync, rmSync } from "node:fs"
import { createServer } from "node:http"
import { tmpdir } from "node:os"
import { extname, join } from "node:path"
import { setTimeout as sleep } from "node:timers/promises"

const types = { ".html": "text/html", ".js": "text/javascript", ".css": "text/css" }
const server = createServer((request, response) => {
  const file = join(process.env.SITE, request.url === "/" ? "index.html" : request.url)
  response.setHeader("content-type", types[extname(file)] ?? "text/html")
  response.end(existsSync(file) ? readFileSync(file) : "<h2>Another site</h2>")
})
await once(server.listen(0, "127.0.0.1"), "listening")
const page = `http://127.0.0.1:${server.address().port}/`
const otherSite = `http://localhost:${server.address().port}/elsewhere`

const profile = mkdtempSync(join(tmpdir(), "circle-dance-"))
const flags = ["--headless", "--disable-background-networking", `--user-data-dir=${profile}`]

// Chromium can't have its own sandbox as root.
if (process.getuid() === 0) flags.push("--no-sandbox")
const chromium = spawn(process.env.CHROME_PATH ?? "chromium", [...flags, "--remote-debugging-pipe"], {
  stdio: ["ignore", "ignore", "pipe", "pipe", "pipe"],
})
chromium.stderr.resume()
const closed = once(chromium, "close")

// Each message of the DevTools protocol ends with a zero byte.
let [unread, lastId] = ["", 0]
chromium.stdio[4].setEncoding("utf8").on("data", text => {
  const messages = (unread + text).split("\0")
  unread = messages.pop()
  for (const message of messages.map(JSON.parse)) chromium.emit(`reply ${message.id}`, message)
})

async function send(method, params, sessionId) {
  const id = ++lastId
  chromium.stdio[3].write(`${JSON.stringify({ id, method, params, sessionId })}\0`)
  const [reply] = await once(chromium, `reply ${id}`, { signal: AbortSignal.timeout(60_000) })
  return reply.result
}

// The address and the first heading, which on the page is the forecast's.
const showing = `location.href + " " + document.querySelector("h2")?.textContent`
const undo = `[...document.querySelectorAll("button")].find(it => it.textContent === "Undo")`

async function openTab() {
  const { targetId } = await send("Target.createTarget", { url: "about:blank" })
  const { sessionId } = await send("Target.attachToTarget", { targetId, flatten: true })
  const run = async expression =>
    (await send("Runtime.evaluate", { expression, userGesture: true }, sessionId))?.result.value

  async function step(expression, expected) {
    await run(expression)
    for (let tries = 0; tries < 300 && (await run(showing)) !== expected; tries++) await sleep(100)
    assert.equal(await run(showing), expected)

    // A move that's made while a page is loading would replace its entry in the history.
    await sleep(500)
  }

  return { run, step, visit: place => step(`location.href = "${place.split(" ")[0]}"`, place) }
}

const first = `${page}#8.hill.5.partners.cross.along Home after 4 rounds`
const second = `${page}#12.bells.5.cast.star.mirror.chain.ends Home after 12 rounds`
const third = `${page}#10.bells.nobody.star Home after 3 rounds`
const changed = `${page}#10.bells.nobody.star.star Home after 3 rounds`

// Opens two dances in a new tab, and then goes to the other site.
async function leavePage(prepare = "") {
  const tab = await openTab()
  await tab.visit(first)
  await tab.visit(second)
  await tab.run(`window.isFirstLoad = true; ${prepare}`)
  await tab.visit(`${otherSite} Another site`)
  return tab
}

async function checkSteps({ run, step }, dances) {
  for (const dance of dances) await step(`${undo}.click()`, dance)
  assert.ok(await run(`${undo}.disabled`), "there are no other steps")
}

try {
  console.log("Coming straight back")
  let tab = await leavePage()
  await tab.step("history.back()", second)
  assert.ok(await tab.run("window.isFirstLoad"), "the page was woken, and not loaded again")
  await checkSteps(tab, [first])

  for (const [distance, reached] of [[2, second], [3, first]]) {
    console.log(`Following a link from the other site, and going back ${distance} pages`)
    tab = await leavePage()
    await tab.visit(third)
    await tab.step(`document.querySelector("[aria-label='Call Star of three']").click()`, changed)
    await tab.step(`history.go(-${distance})`, reached)
    await tab.step(`history.go(${distance})`, changed)
    await checkSteps(tab, [reached, changed, third, second, first])
  }

  console.log("Imitating a browser that wakes the page after a later load has saved")
  const saved = JSON.stringify({ links: [first, second, third].map(it => it.split(/[# ]/)[1]) })
  tab = await leavePage(`onpagehide = () => sessionStorage.setItem("undo", '${saved}')`)
  await tab.step("history.back()", second)
  assert.ok(await tab.run("window.isFirstLoad"), "the page was woken, and not loaded again")
  await checkSteps(tab, [third, second, first])
} finally {
  chromium.kill()
  await closed
  rmSync(profile, { recursive: true, force: true, maxRetries: 10 })
  server.close()
}
