#!/usr/bin/env node
// Records the built page in Chromium, and checks the samples. A page test can't do this, since it
// only sees what's sent to the synthesizer.
import assert from "node:assert/strict"
import { spawn } from "node:child_process"
import { once } from "node:events"
import { existsSync, mkdtempSync, readFileSync, rmSync } from "node:fs"
import { createServer } from "node:http"
import { tmpdir } from "node:os"
import { join } from "node:path"
import { json } from "node:stream/consumers"

const beatSeconds = 0.25
const noteNames = ["C", "C♯", "D", "D♯", "E", "F", "F♯", "G", "G♯", "A", "A♯", "B"]

// These are each tune's opening melody, and the one after the first round.
const melodies = {
  hill: ["C4 E4 G4 B4 C5 A4 F4 D4", "D4 C5 A4 G4 B4 C4 E4 F4"],
  scale: ["C4 D4 E4 F4 G4 A4 B4 C5", "C5 G4 A4 E4 F4 C4 D4 B4"],
  bells: ["C5 B4 A4 G4 F4 E4 D4 C4", "C4 F4 E4 A4 G4 C5 B4 D4"],
  midnight: ["A3 E4 B3 F4 C4 G♯4 D4 A4", "A4 C4 G♯4 B3 F4 A3 E4 D4"],
  twinkle: ["C4 C4 G4 G4 A4 A4 G4 G4", "G4 A4 A4 G4 G4 C4 C4 G4"],
}

// The spotlight goes clockwise from the head in the first song, and the other way in the second.
const sides = [
  "middle right right right middle left left left",
  "middle left left left middle right right right",
]

// The opening song has eight beats, and three figures of four beats come before the next.
const songBeats = [0, 20]

const server = createServer(async (request, response) => {
  const path = new URL(request.url, "http://localhost").pathname
  const folder = path === "/record.js" ? join(import.meta.dirname, "sound") : process.env.SITE
  const file = join(folder, path)
  if (path === "/recording") {
    server.emit("recording", await json(request))
    response.end()
  } else if (path === "/") {
    const page = readFileSync(join(file, "index.html"), "utf8")
    response.setHeader("content-type", "text/html")
    response.end(page.replace("<head>", `<head><script src="/record.js"></script>`))
  } else if (path.endsWith(".js") && existsSync(file)) {
    response.setHeader("content-type", "text/javascript")
    response.end(readFileSync(file))
  } else {
    response.writeHead(404).end()
  }
})

async function record(link, holds = []) {
  const profile = mkdtempSync(join(tmpdir(), "circle-dance-"))
  const flags = ["--headless", "--disable-background-networking", `--user-data-dir=${profile}`]

  // Chromium can't have its own sandbox as root.
  if (process.getuid() === 0) flags.push("--no-sandbox")
  const query = new URLSearchParams({ holds: JSON.stringify(holds) })
  const address = `http://127.0.0.1:${server.address().port}/?${query}#${link}`
  const chromium = spawn(process.env.CHROME_PATH ?? "chromium", [...flags, address], {
    stdio: ["ignore", "ignore", "pipe"],
  })

  // Its helpers share this pipe, so it closes only when they've all stopped writing to the profile.
  chromium.stderr.resume()
  const closed = once(chromium, "close")
  try {
    const [recording] = await once(server, "recording", { signal: AbortSignal.timeout(120_000) })
    assert.equal(recording.error, undefined)
    return recording
  } finally {
    chromium.kill()
    await closed
    rmSync(profile, { recursive: true, force: true, maxRetries: 10 })
  }
}

// Returns the amplitude of one pitch, a MIDI number, in some samples.
function level(samples, sampleRate, pitch) {
  const turn = (2 * Math.PI * 440 * 2 ** ((pitch - 69) / 12)) / sampleRate
  let [x, y] = [0, 0]
  samples.forEach((sample, i) => {
    const taper = 1 - Math.cos((2 * Math.PI * i) / samples.length)
    x += taper * sample * Math.cos(turn * i)
    y += taper * sample * Math.sin(turn * i)
  })
  return (2 * Math.hypot(x, y)) / samples.length
}

// Returns the loudest note of a beat, from F3 to C6, and the side that it comes from.
function listen({ sampleRate, left, right, onsets }, beat) {
  const from = Math.round((onsets[0] + beat * beatSeconds) * sampleRate)
  const channels = [left, right].map(all => all.slice(from, from + 0.2 * sampleRate))
  const notes = Array.from({ length: 32 }, (_, i) => {
    const pitch = 53 + i
    const [onLeft, onRight] = channels.map(samples => level(samples, sampleRate, pitch))
    return {
      name: `${noteNames[pitch % 12]}${Math.floor(pitch / 12) - 1}`,
      loudness: Math.hypot(onLeft, onRight),
      side: onLeft > 1.4 * onRight ? "left" : onRight > 1.4 * onLeft ? "right" : "middle",
    }
  })
  return notes.reduce((a, b) => (b.loudness > a.loudness ? b : a))
}

function checkPeak(recording) {
  const peak = [...recording.left, ...recording.right].reduce((a, b) => Math.max(a, Math.abs(b)), 0)
  assert.ok(0.1 < peak && peak < 1, `the peak of ${peak} is audible, and isn't clipped`)
}

function check(recording, songs) {
  assert.ok(recording.isResumed, "the press of Dance wakes the audio")
  checkPeak(recording)

  const beats = Array.from({ length: 28 }, (_, beat) => listen(recording, beat))
  beats.forEach(({ loudness }, beat) => {
    assert.ok(loudness > 0.02, `beat ${beat} is heard, at ${loudness}`)
    const lag = recording.onsets[beat] - recording.onsets[0] - beat * beatSeconds
    assert.ok(Math.abs(lag) < 0.001, `beat ${beat} is on time, and not ${lag} s out`)
  })

  const sung = songBeats.map(first => beats.slice(first, first + 8))
  assert.deepEqual(sung.map(song => song.map(note => note.name).join(" ")), songs)
  assert.deepEqual(sung.map(song => song.map(note => note.side).join(" ")), sides)
}

// Compares a dance whose audio was held with the same dance heard straight through.
function checkHolds(held, whole, holds) {
  const between = ({ waves }, from, to) => waves.filter(({ asked }) => from <= asked && asked < to)
  const pitches = waves => waves.map(wave => wave.hertz)
  checkPeak(held)
  holds.forEach(({ from, to }, i) => {
    // Audio that's slow to wake still has to sound the note that woke it.
    const waiting = pitches(between(held, from, to))
    const firstBeat = pitches(between(whole, from, from + beatSeconds))
    assert.ok(waiting.length > 0, `a note waits for the hold at ${from} s`)
    assert.ok(waiting.length <= firstBeat.length, `${waiting.length} waves wait from ${from} s`)
    assert.deepEqual(waiting, firstBeat.slice(0, waiting.length))

    const end = holds[i + 1]?.from ?? 7.4
    assert.deepEqual(pitches(between(held, to, end)), pitches(between(whole, to, end)))
  })
}

await once(server.listen(0, "127.0.0.1"), "listening")
for (const [tune, songs] of Object.entries(melodies)) {
  console.log(`Listening to ${tune}`)
  check(await record(`8.${tune}.5.partners.cross.along`), songs)
}

// This dance never gets home, so it outlasts any hold.
const endless = "8.hill.1.partners.cross.along"
console.log("Listening to the end of a long hold")
checkPeak(await record(endless, [{ from: 2, to: 22, state: "suspended" }]))

// These come before the first note, in a song, in the figures, and then with no note between two.
// Their edges are clear of the beats.
const spans = [[0, 0.65], [1.15, 1.9], [2.65, 4.4], [4.65, 5.4], [5.45, 6.4]]
const whole = await record(endless)
for (const state of ["suspended", "interrupted"]) {
  console.log(`Listening to audio that's ${state}`)
  const holds = spans.map(([from, to]) => ({ from, to, state }))
  checkHolds(await record(endless, holds), whole, holds)
}
server.close()
