// The dance floor, seen from above.
import ./caller
import ./dancer { Dancer }
import ./geometry
import ./guests
import ./scenery { Boards, Rugs }
import ./tunes

pub view Floor() {
  <svg class="floor" viewBox="-330 -330 660 660" role="img" aria-label="The dance floor">
    <Boards/>
    <Rugs size={caller.sheet.size}/>
    for guest in 0..caller.sheet.size {
      <Guest guest={guest}/>
    }
  </svg>
}

view Guest(guest: Int) {
  live size = caller.sheet.size

  <g class="guest" transform="translate({geometry.spot(guest, @size).svg()})">
    <g transform="scale({geometry.stature(@size)})">
      <Dancer
        guest={guest}
        hue={guests.hue(guest, @size)}
        note={tunes.note_name(caller.sheet.pitch(guest))}
        is_singing={false}
        has_left_feet={caller.sheet.left_footed == guest}
      />
      <text class="name" y="55">{guests.name(guest)}</text>
    </g>
  </g>
}
