// Says how many rounds the dance will take, or where the ring gets lost.
import ./caller
import ./dance { Loop }
import ./guests

// There's room for one remark, so an early reprise takes the place of the usual one.
data Words {
  count: Text,
  title: Text,
  repeats: Text? = none,
  remark: Text,
  is_reprise: Bool = false,
}

live showing = if caller.sheet.calls.is_empty() {
  Words {
    count: "?",
    title: "Nobody has left home yet",
    remark: "Call a figure to set the ring moving.",
  }
} else {
  usual = if caller.homecoming is some(rounds) {
    home_after(rounds)
  } else {
    found = caller.lost_in else panic("a dance that doesn't get home has a loop")
    guest = caller.sheet.left_footed else panic("only left feet can strand a ring")
    never_home(found, guests.name(guest))
  }

  reprise = caller.dance.reprise(caller.sheet.tune)
  if reprise is some(round) and reprise != caller.homecoming {
    usual.with_reprise(round)
  } else {
    usual
  }
}

// No real forecast takes more room than these, since its numbers have at most four digits and no
// guest's name is as wide.
const longest: List<Words> = [
  home_after(8_888),
  never_home(Loop { earlier: 8_000, last: 8_888 }, "Mmmm"),
].flat_map(usual => [usual, usual.with_reprise(8_888)])

pub view Forecast() {
  // The longest forecasts lie unseen behind the real one, and set its height at any width or font.
  <div class="room">
    <div class="forecast" role="status"><Answer words={@showing}/></div>
    for i, words in longest key i {
      <div class="spare" aria-hidden="true"><Answer words={words} is_spare/></div>
    }
  </div>
}

view Answer(words: Words, is_spare: Bool = false) {
  <strong class="count" class.thousands={words.count.has(',')} aria-hidden="true">
    <Line text={words.count} is_spare={is_spare}/>
  </strong>
  <div>
    <h2><Line text={words.title} is_spare={is_spare}/></h2>
    if words.repeats is some(text) {
      <p class="loop"><Line text={text} is_spare={is_spare}/></p>
    }
    <p class.reprise={words.is_reprise}><Line text={words.remark} is_spare={is_spare}/></p>
  </div>
}

// Spare words are drawn by the style sheet, so that nothing that reads the page's text finds them.
view Line(text: Str, is_spare: Bool) {
  if is_spare { <span data-words={text}></span> } else { {text} }
}

fn home_after(rounds: Int) -> Words {
  Words {
    count: rounds.with_commas(),
    title: "Home after {rounds.with_noun("round", "rounds")}",
    remark: "That's the first round to end with every guest in place and the spotlight going clockwise.",
  }
}

fn never_home(found: Loop, name: Str) -> Words {
  Words {
    count: "∞",
    title: "This ring never gets home",
    repeats: describe(found),
    remark: "{name} trips it into a loop that misses the start. Try the left feet on somebody else.",
  }
}

fn Words.with_reprise(self, round: Int) -> Words {
  remark = "Listen for round {round.with_commas()}: the opening melody sneaks back, sung from the wrong places."
  Words { ..self, remark, is_reprise: true }
}

fn describe(found: Loop) -> Text {
  (first, last) = ((found.earlier + 1).with_commas(), found.last.with_commas())
  repeats = if first == last {
    "round {last} alone repeats"
  } else {
    "rounds {first} to {last} repeat"
  }

  "Round {last} ends just like round {found.earlier.with_commas()}, so {repeats} forever."
}
