<svg xmlns="http://www.w3.org/2000/svg" viewBox="-16 -16 32 32">
  <circle r="16" fill="#241c35"/>
  <circle cy="-10.5" r="3.4" transform="rotate(0)" fill="oklch(0.78 0.15 20)"/>
  <circle cy="-10.5" r="3.4" transform="rotate(45)" fill="oklch(0.78 0.15 61)"/>
  <circle cy="-10.5" r="3.4" transform="rotate(90)" fill="oklch(0.78 0.15 102)"/>
  <circle cy="-10.5" r="3.4" transform="rotate(135)" fill="oklch(0.78 0.15 143)"/>
  <circle cy="-10.5" r="3.4" transform="rotate(180)" fill="oklch(0.78 0.15 185)"/>
  <circle cy="-10.5" r="3.4" transform="rotate(225)" fill="oklch(0.78 0.15 226)"/>
  <circle cy="-10.5" r="3.4" transform="rotate(270)" fill="oklch(0.78 0.15 267)"/>
  <circle cy="-10.5" r="3.4" transform="rotate(315)" fill="oklch(0.78 0.15 308)"/>
</svg>
