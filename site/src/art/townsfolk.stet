// The people of Little Wobbling. Each has its origin between its feet.
import ./layout { Layer, variety }

const crowd_spacing = 64

const coats: [Literal] = ["#d9694a", "#3f8f86", "#5b74b8", "#d9a441", "#96609c", "#6f9a4d"]
const skins: [Literal] = ["#f8d5b5", "#e8b48a", "#c68a5e", "#96603f"]
const hair_colors: [Literal] = ["#3a2a2a", "#7a4526", "#d9953b", "#e9e4dc"]

table hair(style: Int) -> Str {
  0    => "M -16 -80 A 16 17 0 0 1 16 -80 Q 2 -84 -4 -90 Q -9 -82 -16 -80 Z"
  1    => "M -16 -80 A 16 17 0 0 1 -6 -96 a 8 8 0 1 1 12 0 A 16 17 0 0 1 16 -80 Q 0 -94 -16 -80 Z"
  2    => "M -22 -86 v -4 h 8 a 14 15 0 0 1 28 0 h 8 v 4 Z"
  else => "M -19 -64 C -28 -110 28 -110 19 -64 L 14 -66 Q 16 -84 0 -89 Q -16 -84 -14 -66 Z"
}

pub table Mood | mouth: Str {
  hopeful      | "M -5 -72 q 5 5 10 0 q -5 3 -10 0"
  delighted    | "M -6 -73 a 6 7 0 0 0 12 0 Z"
  crushed      | "M -5 -69 q 5 -6 10 0 q -5 -4 -10 0"
  puzzled      | "M -4 -70 l 8 -2"
}

// `children` is whatever the person holds or wears on top.
pub view Person(seed: Int, mood: Mood, children: view()) {
  <g color={coats[variety(seed, 0, coats.size)]}>
    <path d="M -11 0 h 4 V -24 M 11 0 h -4 V -24" class="limb" stroke="#43344c"/>
    <path d="M -19 -20 Q -20 -66 0 -66 Q 20 -66 19 -20 Z" fill="currentColor"/>
    <circle cy="-79" r="16" fill={skins[variety(seed, 1, skins.size)]}/>
    <path d={hair(variety(seed, 2, 4))} fill={hair_colors[variety(seed, 3, hair_colors.size)]}/>
    <path d="M -6 -81 v 2 M 6 -81 v 2 {mood.mouth}" class="features"/>
    children()
  </g>
}

pub view Crowd(layer: Layer) {
  for slot in layer.first(crowd_spacing)..=layer.last(crowd_spacing) { <Onlooker slot={slot}/> }
}

view Onlooker(slot: Int) {
  live x = slot * crowd_spacing + variety(slot, 4, 30)
  live size = 0.68 + F64(variety(slot, 5, 28)) / 100.0
  live is_cheering = variety(slot, 6, 3) == 0

  <g transform="translate({@x} {486 + variety(slot, 7, 12)}) scale({@size})">
    <g class.hopping={@is_cheering} style.animation-delay="{-variety(slot, 8, 600)}ms">
      <Person seed={slot} mood={if @is_cheering { :delighted } else { :hopeful }}>
        if @is_cheering {
          <path d="M -13 -56 l -15 -22 M 13 -56 l 15 -22" class="limb" stroke="currentColor"/>
          <path d="M 28 -78 v -44 l 26 9 l -24 9 v 26 Z" fill="#d63a49"/>
        } else {
          <path d="M -14 -56 l -9 22 M 14 -56 l 9 22" class="limb" stroke="currentColor"/>
        }
      </Person>
    </g>
  </g>
}
