// How far the performance has got, and the clock that moves it on.
import ./caller
import ./phrases

type Mode = paused | playing | playing_one_phrase

pub const slowest_tempo = 100
pub const fastest_tempo = 500

// A hidden tab gets no frames, so a longer gap than this counts as a pause. It's shorter than the
// fastest beat, so that no beat is ever skipped.
const longest_frame_ms = 100.0

pub var phrase = phrases.song(caller.dance, 0)

// This is how many beats of the phrase have gone by.
pub var beat = 0.0

// This is in beats a minute.
pub var tempo = 240

var mode = Mode.paused

pub live is_moving = @mode is not :paused
pub live is_over = @phrase.part is :bow
pub live is_at_start = @phrase.round == 0 and @beat == 0.0 and not @is_moving
pub live progress = @beat / F64(@phrase.beats())

pub live singer: Int? = if @phrase.part is :song and @is_moving {
  @phrase.ring.melody().get(whole_beats(@beat))
} else {
  none
}

pub fn toggle() {
  if @is_over { go_to(0) }
  @mode = if @is_moving { :paused } else { :playing }
}

// Plays to the end of the phrase. Asking again before then skips to the next one.
pub fn step() {
  if @mode is :playing_one_phrase { begin(@phrase.next(caller.dance)) }
  if not @is_over { @mode = :playing_one_phrase }
}

pub fn start_over() {
  @mode = :paused
  go_to(0)
}

pub fn set_tempo(beats_a_minute: Int) {
  @tempo = beats_a_minute.clamp(slowest_tempo, fastest_tempo)
}

fn go_to(round: Int) { begin(phrases.song(caller.dance, round)) }

fn begin(take next: phrases.Phrase) {
  @phrase = next
  @beat = 0.0
  if @is_over { @mode = :paused }
}

task keep_time {
  run while @is_moving

  var last_frame = await Window.next_frame()
  loop {
    now = await Window.next_frame()
    advance(min(now - last_frame, longest_frame_ms) / 60_000.0 * F64(@tempo))
    last_frame = now
  }
}

fn advance(beats: F64) {
  @beat += beats
  overrun = @beat - F64(@phrase.beats())
  if overrun >= 0.0 {
    begin(@phrase.next(caller.dance))
    if @mode is :playing { @beat = overrun } else { @mode = :paused }
  }
}

fn whole_beats(beats: F64) -> Int { beats.floor().to_int() else panic("a phrase is short") }
