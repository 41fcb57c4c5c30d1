// Asks for single changes that bring the ring home, and shows what's offered.
import icons { Icon }
import worker
import ./caller
import ./dance { Dance }
import ./offers { Offer }

type Answer = unasked | bad_number | searching | found(Dance, List<Offer>)

// This leaves the page three of its five seconds to search by itself.
const longest_wait_for_worker = 2s

var typed = "8"
var answer = Answer.unasked

// Offers are proved right for their own dance. This checks that it's the one in the forecast.
tested claim if @answer is :found(asked_about, _) { asked_about == caller.dance }

action ask() {
  // Any change withdraws the search and its offers, so those that are left are for this same
  // question. Starting again would only put off the answer.
  skip if running

  if @answer is :found(_, _) { return }
  wanted = offers.read_wanted(@typed) else {
    @answer = :bad_number
    return
  }

  // On the page's own thread, a long search would hold up the music and the buttons.
  dance = caller.dance
  @answer = :searching
  found = await race(
    () => await worker.run(() => offers.best_offers(dance, wanted)),
    () => {
      await sleep(longest_wait_for_worker)
      none
    },
  )

  // The worker's script may never arrive, and a short pause is better than no answer.
  @answer = :found(dance, found else offers.best_offers(dance, wanted))
}

pub fn withdraw_offers() {
  ask.stop()
  @answer = :unasked
}

// The section takes the focus when an offer that had it goes.
pub view WayHome() {
  <section class="panel" aria-labelledby="way-home-title" tabindex="-1">
    <header>
      <h2 id="way-home-title">"Find a way home"</h2>
      <p class="muted">"Keep your dance, and give it an ending by changing just one figure."</p>
    </header>
    <form on.submit={ask()}>
      <label>
        "Rounds wanted"
        <input
          inputmode="numeric"
          autocomplete="off"
          aria-invalid={@answer is :bad_number}
          aria-describedby="way-home-status"
          value={edit @typed}
          on.input={withdraw_offers()}
        />
      </label>
      <button><Icon name={icons.house}/>"Ask for offers"</button>
      <p id="way-home-status" role="status" class.trouble={@answer is :bad_number}>
        {message(@answer)}
      </p>
    </form>
    if @answer is :found(_, best) and not best.is_empty() {
      <ol aria-label="Offers, best first">
        for i, offer in best key i {
          <li>
            <button class="offer" on.click={caller.take_offer(offer)}>
              <span>{offer.change.title()}</span>
              " "
              <strong>{offer.rounds.with_noun("round", "rounds")}</strong>
            </button>
          </li>
        }
      </ol>
    }
  </section>
}

fn message(answer: Answer) -> Str {
  match answer {
    :unasked => ""
    :bad_number => "Give a whole number of rounds, from 1 to 9,999."
    :searching => "Trying every single change…"
    :found(_, []) => "No single change gets this ring home."
    :found(_, _) => "Press an offer to make its change."
  }
}
