// The dance floor, seen from above.
import math { pi }
import ./caller
import ./dancer { Dancer }
import ./following
import ./geometry
import ./guests
import ./phrases { Phrase }
import ./player
import ./scenery { Boards, Confetti, Rugs }
import ./spotlight { Spotlight }
import ./tunes

live curves = curves_in(player.phrase)

// Returns the curve that each guest follows.
fn curves_in(phrase: Phrase) -> List<geometry.Curve> {
  size = phrase.ring.size
  List.filled_by(size, guest => if phrase.part is :figure(:mirror, way) {
    geometry.mirror_curve(phrase.journey(guest), size, way)
  } else {
    geometry.curve(phrase.journey(guest), size, phrase.way())
  })
}

pub view Floor() {
  <svg class="floor" viewBox="-330 -330 660 660" role="img" aria-label="The dance floor">
    <Boards/>
    <Rugs size={caller.sheet.size}/>
    <Spotlight/>
    if player.phrase.part is :figure(_, _) { <Tracks/> }
    for guest, curve in @curves key guest {
      <Guest guest={guest} curve={curve}/>
    }
    if player.is_over { <Confetti/> }
  </svg>
}

view Tracks() {
  for guest, curve in @curves key guest {
    <path
      class="track"
      class.faded={following.is_faded(guest)}
      d={curve.svg()}
      style.--hue={guests.hue(guest, caller.sheet.size)}
    />
  }
}

// A click is a shortcut for the guest's Follow button, which the keyboard can reach.
view Guest(guest: Int, curve: geometry.Curve) {
  live size = caller.sheet.size

  // A guest who's on the move leans one way and then the other, in time with the beat.
  live lean = if curve.from == curve.to { 0.0 } else { 8.0 * (pi * player.beat).sin() }

  <g
    class="guest"
    role="presentation"
    class.faded={following.is_faded(guest)}
    on.click={following.toggle(guest)}
    transform="translate({curve.position(player.progress).svg()})"
  >
    <g transform="scale({geometry.stature(@size)}) rotate({@lean.to_fixed(1)})">
      <Dancer
        guest={guest}
        hue={guests.hue(guest, @size)}
        note={tunes.note_name(caller.sheet.pitch(guest))}
        is_singing={player.singer == guest or player.is_over}
        has_left_feet={caller.sheet.left_footed == guest}
      />
      <text class="name" y="55">{guests.name(guest)}</text>
    </g>
  </g>
}
