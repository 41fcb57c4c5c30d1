// The drawing of one guest, standing at the origin.

pub view Dancer(guest: Int, hue: Int, note: Str, is_singing: Bool, has_left_feet: Bool) {
  <g class="figurine" class.singing={is_singing} style.--hue={hue}>
    <Feet are_both_left={has_left_feet}/>
    <path
      class="arms"
      d={if is_singing { "M -25 -19 Q 0 12 25 -19" } else { "M -25 10 Q 0 -18 25 10" }}
    />
    <path class="smock" d="M -9 -8 H 9 L 19 22 Q 0 29 -19 22 Z"/>
    <text class="note" y="18">{note}</text>
    <Face guest={guest} is_singing={is_singing}/>
    if has_left_feet {
      <g class="party-hat" transform="rotate(-18 0 -19)">
        <path d="M -9 -30 L 0 -52 L 9 -30 Z"/>
        <circle cy="-53" r="3.5"/>
      </g>
    }
  </g>
}

view Feet(are_both_left: Bool) {
  <path class="legs" d="M -7 22 V 32 M 7 22 V 32"/>
  if are_both_left {
    <path class="shoes both-left" d="M -7 33 h -13 M 11 33 h -8"/>
  } else {
    <path class="shoes" d="M -7 33 h -5 M 7 33 h 5"/>
  }
}

view Face(guest: Int, is_singing: Bool) {
  <g class="face complexion-{guest % 4}" transform="translate(0 -19)">
    match guest % 3 {
      0 => <circle class="hair" cy="-15" r="6"/>
      1 => <circle class="hair" cy="-3" r="14"/>
      else => <ellipse class="hair" cy="-2" rx="17" ry="15"/>
    }
    <circle class="skin" r="13"/>
    <path class="hair" d="M -13.5 -2 A 13.5 13.5 0 0 1 13.5 -2 Q 2 -11 -13.5 -2"/>
    <path class="features" d="M -4.5 -1 v 1 M 4.5 -1 v 1"/>
    if is_singing {
      <ellipse class="mouth" cy="6.5" rx="3.2" ry="4"/>
    } else {
      <path class="features smile" d="M -4 5.5 q 4 3.5 8 0"/>
    }
  </g>
}
