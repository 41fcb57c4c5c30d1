// The lamp in the middle of the floor. It goes round once in a song, and otherwise rests on the
// head.
import ./player

live is_clockwise = player.phrase.ring.direction is :clockwise

// The beam lingers on each singer, and then swings on to reach the next one on the beat.
fn places_swept(beat: F64) -> F64 {
  fraction = beat - beat.floor()
  beat.floor() + fraction * fraction * fraction * fraction
}

pub view Spotlight() {
  live swept = if player.phrase.part is :song { places_swept(player.beat) } else { 0.0 }
  live degrees = @swept * 360.0 / F64(player.phrase.ring.size)

  <defs>
    <linearGradient id="beam" x1="0" y1="1" x2="0" y2="0">
      <stop offset="0" stop-color="#ffe9b0" stop-opacity="0.55"/>
      <stop offset="1" stop-color="#ffe9b0" stop-opacity="0.08"/>
    </linearGradient>
  </defs>
  <g class="spotlight" class.backward={not @is_clockwise}>
    <g
      class="beam"
      transform="rotate({(if @is_clockwise { @degrees } else { 360.0 - @degrees }).to_fixed(1)})"
    >
      <path d="M -5 0 L -60 -204 A 62 62 0 1 1 60 -204 L 5 0 Z" fill="url(#beam)"/>
      <circle class="pool" cy="-220" r="62"/>
      <path class="lamp" d="M -14 -18 H 14 L 10 8 A 11 11 0 0 1 -10 8 Z"/>
      <ellipse class="lens" cy="-18" rx="14" ry="4"/>
    </g>
    <path
      class="arrow"
      transform={if @is_clockwise { "scale(1 1)" } else { "scale(-1 1)" }}
      d="M 35 -20 A 40 40 0 1 1 -35 -20 m -12 6 l 12 -6 l 3 13"
    />
  </g>
}
