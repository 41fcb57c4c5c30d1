// Makes every sound from oscillators, with Web Audio.
import browser
import ./score { Instrument, Sound }

// Tests listen here.
pub port Speaker {
  // A browser allows sound only after a click or a key press, so call this from one.
  wake()
  play(sound: Sound, delay_seconds: F64)
}

pub data Synth {}

pub Synth is Speaker {
  fn wake(self) { open_output() }

  fn play(self, sound: Sound, delay_seconds: F64) { schedule(sound, delay_seconds) }
}

// A timbre is a sum of sine waves. Each is a multiple of the pitch, with a loudness.
table partials(instrument: Instrument) -> List<(F64, F64)> {
  :guest(:flute) => [(1.0, 0.3), (2.0, 0.07), (3.0, 0.04)]
  :guest(:choir) => [(0.997, 0.13), (1.003, 0.13), (2.0, 0.12), (3.005, 0.08), (4.0, 0.02)]
  :guest(:bell)  => [(1.0, 0.22), (2.0, 0.1), (3.01, 0.05), (4.2, 0.04), (5.4, 0.02)]
  :guest(:pluck) => [(1.0, 0.28), (2.0, 0.05), (3.0, 0.1), (5.0, 0.04)]
  :bass          => [(1.0, 0.16), (2.0, 0.09), (3.0, 0.04)]
  :guitar        => [(1.0, 0.1), (2.0, 0.06), (3.0, 0.03), (4.0, 0.02)]
  :slide_whistle => [(1.0, 0.2)]
}

// Returns the seconds that a note takes to swell, and then to fade.
table envelope(instrument: Instrument) -> (F64, F64) {
  :guest(:flute) => (0.03, 1.1)
  :guest(:choir) => (0.06, 1.2)
  :guest(:bell)  => (0.004, 2.0)
  :guest(:pluck) => (0.004, 0.9)
  :bass          => (0.01, 0.7)
  :guitar        => (0.005, 1.2)
  :slide_whistle => (0.05, 1.4)
}

const silence = 0.0005

data Output { context: AudioContext, mixer: GainNode }

var output: Output? = none

// This is where the audio's clock stood the last time that a note had to wait for it.
var waited_at: F64? = none

action open_output() {
  overlap if running

  if @output is none and window.supports("AudioContext") { @output = hall(AudioContext()) }
  if @output is some(output) {
    await output.context.resume() catch _ { return }  // The dance can go on in silence.
  }
}

// A soft echo stands in for the hall, and a compressor keeps chords from clipping.
fn hall(context: AudioContext) -> Output {
  mixer = GainNode(context, gain: 0.8)
  compressor = DynamicsCompressorNode(context)
  delay = DelayNode(context, delay_time: 0.11)
  echo = GainNode(context, gain: 0.2)
  mixer.connect(compressor)
  mixer.connect(delay)
  delay.connect(echo)
  echo.connect(delay)
  echo.connect(compressor)
  compressor.connect(context.destination)
  Output { context, mixer }
}

fn schedule(sound: Sound, delay_seconds: F64) {
  Output { context, mixer } = @output else return

  // The clock stands still while the audio is waking or held, as in a phone call. Only one note may
  // wait for it, or they'd all burst out together.
  if context.state is not :running {
    if @waited_at == context.current_time { return }
    @waited_at = context.current_time
  }

  start = context.current_time + delay_seconds
  panner = StereoPannerNode(context, pan: sound.pan)
  panner.connect(mixer)
  (swell, fade) = envelope(sound.instrument)
  for (multiple, loudness) in partials(sound.instrument) {
    // High partials die away first, as they do on a real instrument.
    end = start + swell + fade / multiple.sqrt()
    volume = GainNode(context, gain: 0.0)
    volume.gain.set_value_at_time(0.0, start)
    volume.gain.linear_ramp_to_value_at_time(loudness, start + swell)
    volume.gain.exponential_ramp_to_value_at_time(silence, end)
    volume.connect(panner)

    wave = OscillatorNode(context, frequency: sound.hertz() * multiple)
    if sound.instrument is :slide_whistle { wave.detune.set_target_at_time(-1900.0, start, 0.3) }
    wave.connect(volume)
    wave.start(start)
    wave.stop(end)
  }
}
