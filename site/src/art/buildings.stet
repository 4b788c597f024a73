// The buildings along the far side of the street. Each has its origin on the ground.
import ./layout { Layer, variety }

const house_width = 190
const ground_y = 474

const shops: List<Text> = [
  "BAKERY", "HATS", "THE OLD GOOSE", "SPRINGS", "CHEESE", "PASTE & GLUE", "TEAROOM", "BOOK",
  "MORE HATS", "THE BUGLE", "LADDERS",
]

// The row is counted from the town hall, which takes the place of the houses in slots -1 to 1.
pub view Buildings(layer: Layer, town_hall_x: F64) {
  live row = Layer { scroll: layer.scroll - town_hall_x + F64(house_width / 2) }

  <g class="buildings" transform="{@row.transform()} translate(0 {ground_y})">
    for slot in @row.first(house_width)..=@row.last(house_width) {
      if slot.abs() > 1 { <House slot={slot}/> }
    }
    <g transform="translate({house_width / 2} 0)"><TownHall/></g>
  </g>
}

table gable(style: Int) -> Str {
  0    => "l 95 -72 l 95 72"
  1    => "h 22 v -22 h 24 v -22 h 24 v -22 h 50 v 22 h 24 v 22 h 24 v 22 h 22"
  2    => "q 48 0 55 -38 a 42 42 0 0 1 80 0 q 7 38 55 38"
  else => "l 32 -48 l 63 -20 l 63 20 l 32 48"
}

view House(slot: Int) {
  live eaves = -196 - variety(slot, 0, 56)
  live roofline = "M 0 {@eaves} {gable(variety(slot, 1, 4))}"

  <g transform="translate({slot * house_width} 0)" class="house paint-{slot.floor_mod(5)}">
    <path d="{@roofline} V 0 H 0 Z" class="wall"/>
    <path d={@roofline} class="roofline"/>
    <circle cx="95" cy={@eaves - 18} r="13" class="window"/>
    for x in [24, 80, 136] { <Casement x={x} y={@eaves / 2 - 86}/> }
    <rect x="14" y="-122" width="162" height="24" rx="4" class="trim"/>
    <text x="95" y="-105" class="shop-name">{shops[slot.floor_mod(shops.size)]}</text>
    <rect x="20" y="-84" width="94" height="58" class="window"/>
    <path d="M 130 0 V -66 a 20 20 0 0 1 40 0 V 0 Z" class="trim"/>
  </g>
}

view Casement(x: Int, y: Int) {
  <path d="M {x} {y} h 30 v 44 h -30 Z m 15 0 v 44 m -15 -25 h 30" class="window"/>
}

view TownHall() {
  <g class="stone">
    <path
      d="M -52 -280 V -372 H 52 V -280 Z M -285 0 V -250 L 0 -305 L 285 -250 V 0 Z"
      class="wall"
    />
    <path d="M -62 -370 Q -50 -410 0 -428 Q 50 -410 62 -370 Z" class="trim"/>
    <path d="M -285 -248 L 0 -302 L 285 -248 Z" class="roofline"/>
    <circle cy="-337" r="26" class="window"/>
    <path d="M 11 -329 L 0 -337 L 17 -347" class="inked" fill="none"/>
    <rect x="-285" y="-232" width="570" height="32" class="trim"/>
    <text y="-210" class="shop-name">"LITTLE WOBBLING TOWN HALL"</text>
    for x in [-240, -160, -80, 80, 160, 240] {
      <rect x={x - 11} y="-200" width="22" height="200" class="column"/>
    }
    for x in [-215, -135, 105, 185] { <Casement x={x} y={-170}/> }
    <path d="M -48 0 V -120 a 48 48 0 0 1 96 0 V 0 Z" class="trim"/>
  </g>
}
