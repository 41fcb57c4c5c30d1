// Says how many rounds the dance will take, or where the ring gets lost.
import ./caller
import ./dance { Loop }
import ./guests

pub view Forecast() {
  <div class="forecast" role="status">
    if caller.sheet.calls.is_empty() {
      <Answer count="?" title="Nobody has left home yet">
        "Call a figure to set the ring moving."
      </Answer>
    } else if caller.homecoming is some(rounds) {
      <Answer count={rounds.with_commas()} title="Home after {rounds.with_noun("round", "rounds")}">
        "That's the first round to end with every guest in place and the spotlight going clockwise."
      </Answer>
    } else if caller.sheet.left_footed is some(guest) {
      <Answer count="∞" title="This ring never gets home">
        "{guests.name(guest)} trips it into a loop that misses the start. Try the left feet on somebody else."
      </Answer>
    }
  </div>
}

// There's room for one remark, so an early reprise takes the place of the usual one.
view Answer(count: Str, title: Str, children: view()) {
  live reprise = caller.dance.reprise(caller.sheet.tune)

  <strong class="count" class.thousands={count.has(',')} aria-hidden="true">{count}</strong>
  <div>
    <h2>{title}</h2>
    if caller.lost_in is some(found) { <p class="loop">{describe(found)}</p> }
    if @reprise is some(round) and @reprise != caller.homecoming {
      <p class="reprise">
        "Listen for round {round.with_commas()}: the opening melody sneaks back, sung from the wrong places."
      </p>
    } else {
      <p>children()</p>
    }
  </div>
}

fn describe(found: Loop) -> Text {
  (first, last) = ((found.earlier + 1).with_commas(), found.last.with_commas())
  repeats = if first == last {
    "round {last} alone repeats"
  } else {
    "rounds {first} to {last} repeat"
  }

  "Round {last} ends just like round {found.earlier.with_commas()}, so {repeats} forever."
}
