// Chooses how many guests there are, what they sing, and who has the left feet.
import ./caller
import ./dance { Dance, Ending }
import ./figures { max_guests, min_guests }
import ./forecast
import ./guests
import ./tunes { Tune }

pub view GuestEditor() {
  // Leaving the left feet out saves searching again for every guest when they change hands.
  live plain_dance = Dance { ..caller.dance, left_footed: none }

  <section class="panel" aria-labelledby="guests-title">
    <header>
      <h2 id="guests-title">"Who has two left feet?"</h2>
      <p class="muted">
        "Whenever they're at the head, the next figure is reversed and the spotlight turns round. "
        "Each number is how many rounds home would take."
      </p>
    </header>
    <div class="choices">
      <Choice dance={@plain_dance} guest={none}/>
      for guest in 0..@plain_dance.size {
        <Choice dance={@plain_dance} guest={guest}/>
      }
    </div>
    <div class="settings">
      <label>
        "Guests"
        <select value={caller.sheet.size} on.change={caller.resize(value)}>
          for size in min_guests..=max_guests by 2 {
            <option value={size}>"{size}"</option>
          }
        </select>
      </label>
      <label>
        "Tune"
        <select value={caller.sheet.tune} on.change={caller.set_tune(value)}>
          for tune in Tune.all {
            <option value={tune.name}>{tune.title}</option>
          }
        </select>
      </label>
    </div>
  </section>
}

view Choice(dance: Dance, guest: Int?) {
  live name = guest.map(guests.name) else "Nobody"
  live searched = Dance { ..dance, left_footed: guest }.ending()

  // An empty round leaves `searched` unread, so an Undo of Clear finds it still worked out.
  live ending = if dance.figures.is_empty() { Ending.no_figures } else { @searched }

  <button
    class="choice"
    class.nobody={guest is none}
    style.--hue={guest.map(number => guests.hue(number, dance.size))}
    aria-pressed={caller.sheet.left_footed == guest}
    on.click={caller.give_left_feet(guest)}
  >
    <span class="who">{@name}</span>
    <strong>{forecast.count(@ending)}</strong>
  </button>
}
