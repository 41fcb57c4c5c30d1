// Serves the built page, and starts a Chromium for a script to drive.
import assert from "node:assert/strict"
import { spawn } from "node:child_process"
import { once } from "node:events"
import { existsSync, mkdtempSync, readFileSync, rmSync } from "node:fs"
import { createServer } from "node:http"
import { tmpdir } from "node:os"
import { extname, join } from "node:path"
import { setTimeout as sleep } from "node:timers/promises"

const types = { ".html": "text/html", ".js": "text/javascript", ".css": "text/css" }

// A script can set `fault` to a function, which then gets each response and the body it should have.
export const network = { fault: null }
const server = createServer((request, response) => {
  const file = join(process.env.SITE, request.url === "/" ? "index.html" : request.url)
  response.setHeader("content-type", types[extname(file)] ?? "text/html")
  const body = existsSync(file) ? readFileSync(file) : "<h2>Another site</h2>"
  if (network.fault) network.fault(response, body)
  else response.end(body)
})
await once(server.listen(0, "127.0.0.1"), "listening")
export const page = `http://127.0.0.1:${server.address().port}/`
export const otherSite = `http://localhost:${server.address().port}/elsewhere`

const profile = mkdtempSync(join(tmpdir(), "circle-dance-"))
const flags = ["--headless", "--disable-background-networking", `--user-data-dir=${profile}`]

// Chromium can't have its own sandbox as root.
if (process.getuid() === 0) flags.push("--no-sandbox")
const chromium = spawn(process.env.CHROME_PATH ?? "chromium", [...flags, "--remote-debugging-pipe"], {
  stdio: ["ignore", "ignore", "pipe", "pipe", "pipe"],
})
chromium.stderr.resume()
const closed = once(chromium, "close")

// Each message of the DevTools protocol ends with a zero byte.
let [unread, lastId] = ["", 0]
chromium.stdio[4].setEncoding("utf8").on("data", text => {
  const messages = (unread + text).split("\0")
  unread = messages.pop()
  for (const message of messages.map(JSON.parse)) chromium.emit(`reply ${message.id}`, message)
})

async function send(method, params, sessionId) {
  const id = ++lastId
  chromium.stdio[3].write(`${JSON.stringify({ id, method, params, sessionId })}\0`)
  const [reply] = await once(chromium, `reply ${id}`, { signal: AbortSignal.timeout(120_000) })
  return reply.result
}

// Returns a function that runs an expression in the new tab. `firstScript` runs in each page that the
// tab loads, before the page's own script.
export async function openBlankTab({ hasTouch = false, firstScript } = {}) {
  const { targetId } = await send("Target.createTarget", { url: "about:blank" })
  const { sessionId } = await send("Target.attachToTarget", { targetId, flatten: true })
  if (hasTouch) await send("Emulation.setTouchEmulationEnabled", { enabled: true }, sessionId)
  if (firstScript) {
    await send("Page.enable", {}, sessionId)
    await send("Page.addScriptToEvaluateOnNewDocument", { source: firstScript }, sessionId)
  }

  const options = { userGesture: true, awaitPromise: true, returnByValue: true }
  return async expression =>
    (await send("Runtime.evaluate", { expression, ...options }, sessionId))?.result.value
}

// Waits for an expression to have a value in a tab, and fails if it hasn't in about thirty seconds.
export async function waitFor(run, expression, expected = true) {
  for (let tries = 0; tries < 300 && (await run(expression)) !== expected; tries++) await sleep(100)
  assert.equal(await run(expression), expected)
}

// Opens a link, such as "8.hill.5.partners", in a new tab, and waits until the page has drawn it.
export async function openDance(link, tabOptions) {
  const run = await openBlankTab(tabOptions)
  await run(`location.href = "${page}#${link}"`)
  const guests = `document.readyState === "complete" && document.querySelectorAll(".guest").length`
  await waitFor(run, guests, parseInt(link))
  return run
}

export async function close() {
  chromium.kill()
  await closed
  rmSync(profile, { recursive: true, force: true, maxRetries: 10 })
  server.close()
  server.closeAllConnections()
}
