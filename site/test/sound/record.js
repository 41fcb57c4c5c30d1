// Runs in the page before its own script. Its `record` presses Dance, and returns what the speakers
// would have played. The frames and the audio share a clock that only this script moves, so a slow
// machine records the same sound as a fast one.
const sampleRate = 22050
const seconds = 7.5

// These frames seldom fall on a beat, which the page has to make up for.
const frameMs = 1000 / 37

let now = 0
let frameCallbacks = new Map()
let lastFrameId = 0
window.requestAnimationFrame = callback => {
  frameCallbacks.set(++lastFrameId, callback)
  return lastFrameId
}
window.cancelAnimationFrame = id => frameCallbacks.delete(id)

// A browser can hold the audio while the page goes on, as in a phone call. The audio's clock then
// stands still. sound.mjs declares `holds` above this script. They're in order, and their `from` and
// `to` are seconds of the page's time.
const currentHold = () => holds.find(({ from, to }) => from <= now / 1000 && now / 1000 < to)

function audioTime() {
  const time = currentHold()?.from ?? now / 1000
  return holds.filter(({ to }) => to <= time).reduce((left, { from, to }) => left - (to - from), time)
}

let context
let isResumed = false
window.AudioContext = class extends OfflineAudioContext {
  constructor() {
    super(2, seconds * sampleRate, sampleRate)
    context = this
  }
  get currentTime() { return audioTime() }
  get state() { return currentHold()?.state ?? "running" }
  async resume() { isResumed = true }
}

const onsets = new Set()
const waves = []
const start = OscillatorNode.prototype.start
OscillatorNode.prototype.start = function (when) {
  onsets.add(when)
  waves.push({ asked: now / 1000, hertz: this.frequency.value })
  start.call(this, when)
}

const letPageRun = () => new Promise(resolve => setTimeout(resolve))

window.record = async () => {
  document.querySelector("button.play").click()
  for (; audioTime() < seconds; now += frameMs) {
    await letPageRun()
    const due = frameCallbacks
    frameCallbacks = new Map()
    for (const callback of due.values()) callback(now)
  }

  const audio = await context.startRendering()
  const [left, right] = [0, 1].map(channel => [...audio.getChannelData(channel)])
  return { sampleRate, left, right, isResumed, waves, onsets: [...onsets] }
}
