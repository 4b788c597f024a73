// All that's behind the rooftops. The colors change with the day, in daylight.css.
import ./layout { Layer, variety }

const hill_spacing = 520

pub view Sky(layer: Layer) {
  <linearGradient id="sky" gradientUnits="userSpaceOnUse" x1="0" y1="-150" x2="0" y2="330">
    <stop offset="0" stop-color="var(--sky-top)"/>
    <stop offset="1" stop-color="var(--sky-bottom)"/>
  </linearGradient>
  <pattern id="stars" width="310" height="230" patternUnits="userSpaceOnUse">
    <path
      d="M 20 30 h 0 M 130 96 h 0 M 210 18 h 0 M 280 130 h 0 M 70 180 h 0 M 190 200 h 0"
      stroke="var(--star)"
      stroke-width="3"
      stroke-linecap="round"
    />
  </pattern>
  <rect x="-700" y="-1400" width="2220" height="1900" fill="url(#sky)"/>
  <rect x="-700" y="-1400" width="2220" height="1700" fill="url(#stars)"/>
  <circle cx="730" cy="130" r="72" fill="var(--sun)" fill-opacity="0.25"/>
  <circle cx="730" cy="130" r="46" fill="var(--sun)"/>
  <g transform={layer.transform()}>
    for slot in layer.first(hill_spacing)..=layer.last(hill_spacing) { <Hill slot={slot}/> }
  </g>
}

view Hill(slot: Int) {
  <g transform="translate({slot * hill_spacing} 0)">
    <path d="M -1 470 V 290 Q 260 {110 + variety(slot, 0, 90)} 521 290 V 470 Z" fill="var(--hill)"/>
    for level in 0..3 {
      <path
        transform="translate({variety(slot, 1 + level, 360)} {100 - level * 190 + variety(slot, 4, 70)})"
        d="M 20 0 a 19 19 0 0 1 6 -37 a 34 34 0 0 1 64 -10 a 24 24 0 0 1 34 16 a 16 16 0 0 1 2 31 Z"
        fill="var(--cloud)"
      />
    }
  </g>
}
