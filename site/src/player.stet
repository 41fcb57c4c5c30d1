// How far the performance has got, and the clock that moves it on.
import ./address
import ./caller
import ./phrases
import ./score
import ./synth { Speaker }

type Mode = paused | playing | playing_one_phrase

pub const slowest_tempo = 100
pub const fastest_tempo = 500

// A hidden tab gets no frames, so a longer gap than this counts as a pause. It's shorter than the
// fastest beat, so that no beat is ever skipped.
const longest_frame_ms = 100.0

// Frames don't fall exactly on beats. Playing each sound this long after its true beat leaves room
// to make up for that, and keeps the rhythm even.
const latency_seconds = 0.05

pub var phrase = phrases.song(address.sheet_at_load.dance(), 0)

// A phrase is proved right for its own dance. This checks that it's the one in the forecast.
tested claim @phrase.dance == caller.dance

// This is how many beats of the phrase have gone by.
pub var beat = 0.0

// This is in beats a minute.
pub var tempo = 240

pub var is_muted = false
var mode = Mode.paused
var last_beat_sounded: Int? = none

pub live is_moving = @mode is not :paused
pub live is_over = @phrase.part is :bow
pub live is_at_start = @phrase.round == 0 and @beat == 0.0 and not @is_moving
pub live progress = @beat / F64(@phrase.beats())

// A round that's waiting for its first step hasn't begun yet.
pub live latest_round = if @phrase.step == 0 and @beat == 0.0 {
  max(@phrase.round - 1, 0)
} else {
  @phrase.round
}

pub live singer: Int? = if @phrase.part is :song and @is_moving {
  @phrase.ring.melody().get(whole_beats(@beat))
} else {
  none
}

pub fn toggle() {
  Speaker.wake()
  if @is_over { rewind() }
  @mode = if @is_moving { :paused } else { :playing }
}

// Plays to the end of the phrase. Asking again before then skips to the next one.
pub fn step() {
  Speaker.wake()
  if @mode is :playing_one_phrase { begin(@phrase.next()) }
  if not @is_over { @mode = :playing_one_phrase }
}

// Plays a round's song. A dance that was playing carries on from there.
pub fn hear_round(round: Int) {
  Speaker.wake()
  go_to(round)
  if @mode is :paused { @mode = :playing_one_phrase }
}

pub fn hear_guest(guest: Int) {
  Speaker.wake()
  play(score.voice_of(caller.sheet, @phrase.ring, guest), 0.0)
}

pub fn start_over() {
  @mode = :paused
  rewind()
}

pub fn rewind() { go_to(0) }

pub fn set_tempo(beats_a_minute: Int) {
  @tempo = beats_a_minute.clamp(slowest_tempo, fastest_tempo)
}

pub fn toggle_mute() { @is_muted = not @is_muted }

fn go_to(round: Int) { begin(phrases.song(caller.dance, round)) }

fn begin(take next: phrases.Phrase) {
  @phrase = next
  @beat = 0.0
  @last_beat_sounded = none
  if @is_over {
    @mode = :paused
    sound_beat()
  }
}

task keep_time {
  run while @is_moving

  var last_frame = await Window.next_frame()
  loop {
    now = await Window.next_frame()
    advance(min(now - last_frame, longest_frame_ms) / 60_000.0 * F64(@tempo))
    last_frame = now
  }
}

fn advance(beats: F64) {
  @beat += beats
  overrun = @beat - F64(@phrase.beats())
  if overrun >= 0.0 {
    begin(@phrase.next())
    if @mode is :playing { @beat = overrun } else { @mode = :paused }
  }

  if @is_moving { sound_beat() }
}

fn sound_beat() {
  current = whole_beats(@beat)
  if @last_beat_sounded == current { return }
  @last_beat_sounded = current
  seconds_late = (@beat - F64(current)) * 60.0 / F64(@tempo)
  for sound in score.sounds(caller.sheet, @phrase, current) { play(sound, seconds_late) }
}

fn play(sound: score.Sound, seconds_late: F64) {
  if not @is_muted {
    Speaker.play(sound, max(latency_seconds - seconds_late, 0.0))
  }
}

fn whole_beats(beats: F64) -> Int { beats.floor().to_int() else panic("a phrase is short") }
