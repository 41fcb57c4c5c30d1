#!/usr/bin/env node
// Records the built page in Chromium, and checks the samples. A page test can't do this, since it
// only sees what's sent to the synthesizer.
import assert from "node:assert/strict"
import { readFileSync } from "node:fs"
import { close, openDance } from "./browser/chromium.mjs"

const beatSeconds = 0.25
const noteNames = ["C", "C♯", "D", "D♯", "E", "F", "F♯", "G", "G♯", "A", "A♯", "B"]

// These are each tune's opening melody, and the one after the first round.
const melodies = {
  hill: ["C4 E4 G4 B4 C5 A4 F4 D4", "D4 C5 A4 G4 B4 C4 E4 F4"],
  scale: ["C4 D4 E4 F4 G4 A4 B4 C5", "C5 G4 A4 E4 F4 C4 D4 B4"],
  bells: ["C5 B4 A4 G4 F4 E4 D4 C4", "C4 F4 E4 A4 G4 C5 B4 D4"],
  midnight: ["A3 E4 B3 F4 C4 G♯4 D4 A4", "A4 C4 G♯4 B3 F4 A3 E4 D4"],
  twinkle: ["C4 C4 G4 G4 A4 A4 G4 G4", "G4 A4 A4 G4 G4 C4 C4 G4"],
}

// The spotlight goes clockwise from the head in the first song, and the other way in the second.
const sides = [
  "middle right right right middle left left left",
  "middle left left left middle right right right",
]

// The opening song has eight beats, and three figures of four beats come before the next.
const songBeats = [0, 20]

const recorder = readFileSync(new URL("sound/record.js", import.meta.url), "utf8")

async function record(link, holds = []) {
  const run = await openDance(link, { firstScript: `{ const holds = ${JSON.stringify(holds)}\n${recorder} }` })
  const recording = await run("record().catch(error => ({ error: String(error) }))")
  assert.equal(recording.error, undefined)
  return recording
}

// Returns the amplitude of one pitch, a MIDI number, in some samples.
function level(samples, sampleRate, pitch) {
  const turn = (2 * Math.PI * 440 * 2 ** ((pitch - 69) / 12)) / sampleRate
  let [x, y] = [0, 0]
  samples.forEach((sample, i) => {
    const taper = 1 - Math.cos((2 * Math.PI * i) / samples.length)
    x += taper * sample * Math.cos(turn * i)
    y += taper * sample * Math.sin(turn * i)
  })
  return (2 * Math.hypot(x, y)) / samples.length
}

// Returns the loudest note of a beat, from F3 to C6, and the side that it comes from.
function listen({ sampleRate, left, right, onsets }, beat) {
  const from = Math.round((onsets[0] + beat * beatSeconds) * sampleRate)
  const channels = [left, right].map(all => all.slice(from, from + 0.2 * sampleRate))
  const notes = Array.from({ length: 32 }, (_, i) => {
    const pitch = 53 + i
    const [onLeft, onRight] = channels.map(samples => level(samples, sampleRate, pitch))
    return {
      name: `${noteNames[pitch % 12]}${Math.floor(pitch / 12) - 1}`,
      loudness: Math.hypot(onLeft, onRight),
      side: onLeft > 1.4 * onRight ? "left" : onRight > 1.4 * onLeft ? "right" : "middle",
    }
  })
  return notes.reduce((a, b) => (b.loudness > a.loudness ? b : a))
}

function checkPeak(recording) {
  const peak = [...recording.left, ...recording.right].reduce((a, b) => Math.max(a, Math.abs(b)), 0)
  assert.ok(0.1 < peak && peak < 1, `the peak of ${peak} is audible, and isn't clipped`)
}

function check(recording, songs) {
  assert.ok(recording.isResumed, "the press of Dance wakes the audio")
  checkPeak(recording)

  const beats = Array.from({ length: 28 }, (_, beat) => listen(recording, beat))
  beats.forEach(({ loudness }, beat) => {
    assert.ok(loudness > 0.02, `beat ${beat} is heard, at ${loudness}`)
    const lag = recording.onsets[beat] - recording.onsets[0] - beat * beatSeconds
    assert.ok(Math.abs(lag) < 0.001, `beat ${beat} is on time, and not ${lag} s out`)
  })

  const sung = songBeats.map(first => beats.slice(first, first + 8))
  assert.deepEqual(sung.map(song => song.map(note => note.name).join(" ")), songs)
  assert.deepEqual(sung.map(song => song.map(note => note.side).join(" ")), sides)
}

// Compares a dance whose audio was held with the same dance heard straight through.
function checkHolds(held, whole, holds) {
  const between = ({ waves }, from, to) => waves.filter(({ asked }) => from <= asked && asked < to)
  const pitches = waves => waves.map(wave => wave.hertz)
  checkPeak(held)
  holds.forEach(({ from, to }, i) => {
    // Audio that's slow to wake still has to sound the note that woke it.
    const waiting = pitches(between(held, from, to))
    const firstBeat = pitches(between(whole, from, from + beatSeconds))
    assert.ok(waiting.length > 0, `a note waits for the hold at ${from} s`)
    assert.ok(waiting.length <= firstBeat.length, `${waiting.length} waves wait from ${from} s`)
    assert.deepEqual(waiting, firstBeat.slice(0, waiting.length))

    const end = holds[i + 1]?.from ?? 7.4
    assert.deepEqual(pitches(between(held, to, end)), pitches(between(whole, to, end)))
  })
}

try {
  for (const [tune, songs] of Object.entries(melodies)) {
    console.log(`Listening to ${tune}`)
    check(await record(`8.${tune}.5.partners.cross.along`), songs)
  }

  // This dance never gets home, so it outlasts any hold.
  const endless = "8.hill.1.partners.cross.along"
  console.log("Listening to the end of a long hold")
  checkPeak(await record(endless, [{ from: 2, to: 22, state: "suspended" }]))

  // These come before the first note, in a song, in the figures, and then with no note between two.
  // Their edges are clear of the beats.
  const spans = [[0, 0.65], [1.15, 1.9], [2.65, 4.4], [4.65, 5.4], [5.45, 6.4]]
  const whole = await record(endless)
  for (const state of ["suspended", "interrupted"]) {
    console.log(`Listening to audio that's ${state}`)
    const holds = spans.map(([from, to]) => ({ from, to, state }))
    checkHolds(await record(endless, holds), whole, holds)
  }
} finally {
  await close()
}
