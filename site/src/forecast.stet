// Says how many rounds the dance will take, or where the ring gets lost.
import ./caller
import ./dance { Ending, Loop }
import ./guests

// There's room for one remark, so an early reprise takes the place of the usual one.
data Words {
  count: Text,
  title: Text,
  repeats: Text? = none,
  remark: Text,
  is_reprise: Bool = false,
}

live showing = match caller.ending {
  :no_figures => not_begun()
  :home(rounds) => home_after(rounds).with_reprise(early_reprise())
  :lost(found) => {
    guest = caller.sheet.left_footed else panic("only left feet can strand a ring")
    never_home(found, guests.name(guest)).with_reprise(early_reprise())
  }
}

// Returns the round that first brings back the opening melody, unless that's the homecoming.
fn early_reprise() -> Int? {
  round = try caller.dance.reprise(caller.sheet.tune)
  if caller.ending == :home(round) { none } else { round }
}

// No real forecast takes more room than these, since its numbers have at most four digits and no
// guest's name is as wide.
const longest: List<Words> = [
  home_after(8_888),
  never_home(Loop { earlier: 8_000, last: 8_888 }, "Mmmm"),
].flat_map(usual => [usual, usual.with_reprise(8_888)])

pub view Forecast() {
  // The longest forecasts lie unseen behind the real one, and set its height at any width or font.
  <div class="room">
    <Answer words={@showing}/>
    for i, words in longest key i { <Spare words={words}/> }
  </div>
}

view Answer(words: Words) {
  <div class="forecast" role="status">
    <strong class="count" class.thousands={words.count.has(',')} aria-hidden="true">
      {words.count}
    </strong>
    <div>
      <h2>{words.title}</h2>
      if words.repeats is some(text) { <p class="loop">{text}</p> }
      <p class.reprise={words.is_reprise}>{words.remark}</p>
    </div>
  </div>
}

// Takes the room that an Answer would, so it needs the same tags and classes. Its words are drawn
// by the style sheet, so that nothing that reads the page's text finds them.
view Spare(words: Words) {
  <div class="spare" aria-hidden="true">
    <strong class="count" class.thousands={words.count.has(',')} data-words={words.count}></strong>
    <div>
      <h2 data-words={words.title}></h2>
      if words.repeats is some(text) { <p class="loop" data-words={text}></p> }
      <p class.reprise={words.is_reprise} data-words={words.remark}></p>
    </div>
  </div>
}

// The guests' buttons show this too.
pub fn count(ending: Ending) -> Text {
  match ending {
    :no_figures => "?"
    :home(rounds) => rounds.with_commas()
    :lost(_) => "∞"
  }
}

fn not_begun() -> Words {
  Words {
    count: count(:no_figures),
    title: "Nobody has left home yet",
    remark: "Call a figure to set the ring moving.",
  }
}

fn home_after(rounds: Int) -> Words {
  Words {
    count: count(:home(rounds)),
    title: "Home after {rounds.with_noun("round", "rounds")}",
    remark: "That's the first round to end with every guest in place and the spotlight going clockwise.",
  }
}

fn never_home(found: Loop, name: Str) -> Words {
  Words {
    count: count(:lost(found)),
    title: "This ring never gets home",
    repeats: describe(found),
    remark: "{name} trips it into a loop that misses the start. Try the left feet on somebody else.",
  }
}

fn Words.with_reprise(self, reprise: Int?) -> Words {
  round = reprise else return self
  remark = "Listen for round {round.with_commas()}: the opening melody sneaks back, sung from the wrong places."
  Words { ..self, remark, is_reprise: true }
}

fn describe(found: Loop) -> Text {
  (first, last) = ((found.earlier + 1).with_commas(), found.last.with_commas())
  repeats = if first == last {
    "round {last} alone repeats"
  } else {
    "rounds {first} to {last} repeat"
  }

  "Round {last} ends just like round {found.earlier.with_commas()}, so {repeats} forever."
}
