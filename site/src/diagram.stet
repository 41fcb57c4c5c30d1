// A small picture of a figure, with a track for each dancer who moves.
import ./figures { Figure, min_guests }
import ./geometry

pub view Diagram(figure: Figure) {
  <svg viewBox="-290 -290 580 580" aria-hidden="true">
    for place in 0..min_guests {
      destination = figure.destination(:as_called, min_guests, place)
      curve = geometry.curve((place, destination), min_guests, :as_called)
      <g class.still={destination == place}>
        <path d={curve.svg()}/>
        <circle cx={curve.from.x} cy={curve.from.y} r="30"/>
      </g>
    }
  </svg>
}
