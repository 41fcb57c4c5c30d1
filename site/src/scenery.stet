// The parts of the floor that stand still.
import ./figures { RingSize }
import ./geometry
import ./guests

const lantern_count = 36

pub view Boards() {
  <defs>
    <radialGradient id="varnish">
      <stop offset="0" stop-color="#7d4f38"/>
      <stop offset="1" stop-color="#45282c"/>
    </radialGradient>
    <pattern id="planks" width="180" height="60" patternUnits="userSpaceOnUse">
      <path class="seam" d="M 0 1 H 180 M 0 31 H 180 M 40 1 V 31 M 130 31 V 61"/>
    </pattern>
  </defs>
  <circle class="boards" r="300" fill="url(#varnish)"/>
  <circle r="298" fill="url(#planks)"/>
  for lantern in 2..lantern_count - 1 {
    <g class="lantern" transform="rotate({lantern * 360 / lantern_count}) translate(0 -314)">
      <circle r="9" opacity="0.14"/>
      <circle r="3.5"/>
    </g>
  }
  <g class="head-sign" transform="translate(0 -314)">
    <path d="M -34 -12 H 34 V 11 H 7 L 0 18 L -7 11 H -34 Z"/>
    <text y="5">"HEAD"</text>
  </g>
}

// Each guest's home has a rug of their color.
pub view Rugs(size: RingSize) {
  for place in 0..size {
    <ellipse
      class="rug"
      transform="translate({geometry.spot(place, size).svg()}) scale({geometry.stature(size)})"
      style.--hue={guests.hue(place, size)}
      cy="33"
      rx="29"
      ry="9"
    />
  }
}

// Turning by the golden angle each time scatters the scraps evenly.
pub view Confetti() {
  for scrap in 0..70 {
    <g transform="rotate({scrap * 137})">
      <rect
        class="confetti"
        width="7"
        height="12"
        style.--hue={scrap * 47}
        style.--reach="{90 + scrap * 3}px"
        style.animation-delay="{scrap % 7 * 60}ms"
      />
    </g>
  }
}
