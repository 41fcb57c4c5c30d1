import test_tabs { BrowserTab, css, open_blank_tab, wait }
import ./score { Sound }
import ./synth { Speaker }
import ./tunes

// These are the eight places on the floor, clockwise from the head.
const spots = [
  "0.0 -220.0", "155.6 -155.6", "220.0 0.0", "155.6 155.6",
  "0.0 220.0", "-155.6 155.6", "-220.0 0.0", "-155.6 -155.6",
]

// Returns the names that are drawn at those places.
pub fn standing(tab: BrowserTab) -> Text {
  spots.flat_map(spot => tab.texts(css(".guest[transform='translate({spot})'] .name"))).join(" ")
}

pub fn headline(tab: BrowserTab) -> Text { tab.texts(css(".headline")).join("") }
pub fn detail(tab: BrowserTab) -> Text { tab.texts(css(".detail")).join("") }

pub data SilentSpeaker {}

pub SilentSpeaker is Speaker {
  fn wake(self) {}
  fn play(self, _sound: Sound, _delay_seconds: F64) {}
}

pub fn heard() -> List<Sound> { Speaker.play.calls.map(call => call.args.sound) }

// Returns the notes that the guests have sung so far.
pub fn sung() -> Text {
  voices = heard().filter(sound => sound.instrument is :guest(_))
  voices.map(sound => tunes.note_name(sound.pitch)).join(" ")
}

pub fn called(tab: BrowserTab) -> List<Text> { tab.texts(css(".call")) }
pub fn forecast(tab: BrowserTab) -> Text { tab.texts(css(".forecast h2")).join("") }

// Returns the name on the guest's button that's pressed, or "Nobody".
pub fn left_footed(tab: BrowserTab) -> Text {
  tab.texts(css(".choice[aria-pressed=true] .who")).join(" ")
}

pub fn stamped(tab: BrowserTab) -> List<Text> { tab.texts(css(".stamped strong")) }

// Asks for offers, and waits for the answer.
pub fn ask_for(tab: BrowserTab, number: Str) {
  tab.type("Rounds wanted", number)
  tab.click("Ask for offers")
  wait(100ms)
}

pub fn offered(tab: BrowserTab) -> List<Text> { tab.texts(css(".offer")) }

// The best offer's place is 1.
pub fn offer(place: Int) -> Text { css("li:nth-child({place}) > .offer") }

pub fn open_phone(address: Str) -> BrowserTab {
  tab = open_blank_tab()
  tab.add_touch_screen()
  tab.resize(390, 800)
  tab.visit(address)
  tab
}

// `side` is "above" or "below".
pub fn in_pager(side: Str, button: Str) -> Text {
  css("nav[aria-label='Pages, {side} the rounds'] [aria-label='{button}']")
}
