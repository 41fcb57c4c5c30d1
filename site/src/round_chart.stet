// One round of the chart: the routes through its figures, and below them the melody that it makes.
import icons { Icon }
import ./caller
import ./following
import ./guests
import ./player
import ./routes { Trace }
import ./tunes

// These are in pixels. Widths are percentages, since a round stretches to fill its column.
const row_height = 20
const staff_height = 56

live round_in_play = caller.charted(player.phrase.round)

pub view RoundChart(round: Int) {
  live trace = routes.trace_round(caller.dance, round)
  live title = if round == 0 { "Opening" } else { "Round {round.with_commas()}" }
  live is_homecoming = caller.ending == :home(round)
  live is_in_loop = caller.ending is :lost(found) and found.has(round)
  live notes = @trace.ending.notes(caller.sheet.tune).map(tunes.note_name)

  <button
    class="plain round-chart"
    class.in-loop={@is_in_loop}
    data-round={round}
    aria-label={
      if @is_homecoming {
        "{@title}, home"
      } else if @is_in_loop {
        "{@title}, in the loop"
      } else {
        @title
      }
    }
    aria-description={@notes.join(" ")}
    aria-current={if caller.charted(player.latest_round) == round { "step" }}
    on.click={player.hear_round(round)}
  >
    <span class="title">
      {@title}
      if @trace.ending.direction is :counterclockwise {
        <span class="backward"><Icon name={icons.rotate_ccw}/>"backward"</span>
      }
      if @is_homecoming { <span class="home"><Icon name={icons.house}/>"home"</span> }
      if @is_in_loop {
        <span class="loop"><Icon name={icons.repeat}/>"loop"</span>
      }
    </span>
    <ColumnNames trace={@trace}/>
    <Braid trace={@trace}/>
    <Melody trace={@trace}/>
  </button>
}

// The last column is the song's, and the opening has no other.
view ColumnNames(trace: Trace) {
  <span class="column-names" style.--columns={trace.phrase_count()}>
    for step, figure in caller.dance.figures if trace.round > 0 key step {
      <span class="column-name" class.reversed={trace.stumbles.has(step)}>
        <span>{figure.title}</span>
      </span>
    }
  </span>
}

view Braid(trace: Trace) {
  live size = trace.ending.size
  live phrase_width = 100.0 / F64(trace.phrase_count())

  <svg height={@size * row_height} aria-hidden="true">
    <rect class="head-row" width="100%" height={row_height}/>
    for step in trace.stumbles {
      <rect
        class="stumble"
        x="{F64(step) * @phrase_width}%"
        width="{@phrase_width}%"
        height="100%"
      />
    }
    <svg viewBox="0 -0.5 {trace.phrase_count()} {@size}" preserveAspectRatio="none">
      for guest in 0..@size {
        <path
          class="route"
          class.faded={following.is_faded(guest)}
          data-guest={guest}
          d={trace.path(guest)}
          style.--hue={guests.hue(guest, @size)}
        />
      }
    </svg>
    for place, guest in trace.ending.guests key place {
      <Bead
        guest={guest}
        place={place}
        percent={100.0 - @phrase_width / 2.0}
        is_named={trace.round == 0}
      />
    }
    if @round_in_play == trace.round and not (player.is_at_start or player.is_over) {
      <rect
        class="playhead"
        x="{(F64(min(player.phrase.step, trace.rings.size)) + player.progress) * @phrase_width}%"
        width="2"
        height="100%"
      />
    }
  </svg>
}

// Marks where a guest stands for the song.
view Bead(guest: Int, place: Int, percent: F64, is_named: Bool) {
  live width = if is_named { 48 } else { 16 }

  <svg
    class="bead"
    class.faded={following.is_faded(guest)}
    x="{percent}%"
    y={place * row_height}
    style.--hue={guests.hue(guest, caller.sheet.size)}
  >
    <rect x={-@width / 2} y="2" width={@width} height="16" rx="8"/>
    <text y="14">
      if is_named { {guests.name(guest)} } else { {guests.name(guest).first_bytes(1)} }
    </text>
  </svg>
}

view Melody(trace: Trace) {
  live size = trace.ending.size

  <svg class="staff" height={staff_height + 16} aria-hidden="true">
    for beat, guest in trace.ending.melody() key beat {
      <rect
        class="tone"
        class.faded={following.is_faded(guest)}
        class.sounding={player.singer == guest and @round_in_play == trace.round}
        x="{10.0 + 80.0 * F64(beat) / F64(@size)}%"
        y={staff_height - caller.sheet.tune.degree(@size, guest) * staff_height / @size}
        width="{74.0 / F64(@size)}%"
        height="8"
        rx="4"
        style.--hue={guests.hue(guest, @size)}
      />
    }
  </svg>
}
