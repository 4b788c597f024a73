// The road underfoot, and the bunting overhead.
import ./layout { Layer }

const swag_width = 400
const flags_in_swag = 9
const flag_colors: [Literal] = ["#d63a49", "#f6b93b", "#2a9d8f", "#fff6e0", "#4f74d1"]

pub view Road(layer: Layer) {
  live left = layer.first(swag_width) * swag_width
  live length = (layer.last(swag_width) + 1) * swag_width - @left

  <pattern id="cobbles" width="132" height="44" patternUnits="userSpaceOnUse">
    <path
      d="M 12 11 h 20 M 56 11 h 22 M 102 11 h 18 M 34 33 h 20 M 78 33 h 22"
      stroke="var(--cobble)"
      stroke-width="15"
      stroke-linecap="round"
    />
  </pattern>
  <rect x={@left} y="472" width={@length} height="48" fill="var(--sidewalk)"/>
  <rect x={@left} y="518" width={@length} height="184" fill="var(--road)"/>
  <rect x={@left} y="528" width={@length} height="174" fill="url(#cobbles)"/>
  <rect x={@left} y="514" width={@length} height="8" class="shadow"/>
  <rect x={@left} y="690" width={@length} height="12" fill="var(--sidewalk)"/>
}

pub view Bunting(layer: Layer, y: Int, has_lanterns: Bool) {
  <g transform="{layer.transform()} translate(0 {y})">
    for slot in layer.first(swag_width)..=layer.last(swag_width) {
      <Swag slot={slot} has_lanterns={has_lanterns}/>
    }
  </g>
}

view Swag(slot: Int, has_lanterns: Bool) {
  <g transform="translate({slot * swag_width} 0)">
    <path d="M 0 0 Q 200 80 400 0" fill="none" stroke="#5c4a58" stroke-width="2"/>
    for flag in 0..flags_in_swag {
      // Each flag hangs square to the string, which is a parabola.
      along = (F64(flag) + 0.5) / F64(flags_in_swag)
      sag = 160.0 * along * (1.0 - along)
      <g
        transform="translate({along * F64(swag_width)} {sag}) rotate({22.0 - along * 44.0})"
        fill={flag_colors[(slot * flags_in_swag + flag).floor_mod(flag_colors.size)]}
      >
        if has_lanterns and flag % 3 == 1 { <Lantern/> } else { <path d="M -17 0 H 17 L 0 36 Z"/> }
      </g>
    }
  </g>
}

view Lantern() {
  <circle cy="20" r="32" fill="#ffcf6b" fill-opacity="0.2"/>
  <rect x="-6" width="12" height="40" fill="#8c2433"/>
  <ellipse cy="20" rx="18" ry="16" fill="#ffb347"/>
  <ellipse cy="20" rx="9" ry="16" fill="#fff0b8"/>
}
