// One guest can be followed, which picks them out on the floor and in the chart.
import ./caller
import ./guests
import ./player
import ./sheet

var chosen: Int? = none
live followed = sheet.if_dancing(@chosen, caller.sheet.size)

pub fn toggle(guest: Int) {
  @chosen = if @followed == guest { none } else { guest }
  player.hear_guest(guest)
}

pub fn is_faded(guest: Int) -> Bool { @followed is not none and @followed != guest }

pub view FollowButtons() {
  <div class="follow" role="group" aria-labelledby="follow-label">
    <span id="follow-label">"Follow"</span>
    <button class="small" aria-pressed={@followed is none} on.click={@chosen = none}>
      "Everybody"
    </button>
    for guest in 0..caller.sheet.size {
      <button
        class="small one"
        aria-label="Follow {guests.name(guest)}"
        aria-pressed={@followed == guest}
        style.--hue={guests.hue(guest, caller.sheet.size)}
        on.click={toggle(guest)}
      >
        {guests.name(guest)}
      </button>
    }
  </div>
}
