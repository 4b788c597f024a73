// The laws in force, each on a board over the sidewalk, below the placards and above the road.
import ../rules/law { Law }
import ../rules/units { in_centimeters, meter }
import ../wording
import ./laws { LawDrawing }

const caption_columns = 18

// A board is 230 centimeters wide. These keep it clear of the next one, and of any placard's pole.
const least_spacing = 3 * meter
const clearance = 2 * meter

// Where a board could stand, given the petitions' lines. They stop short of the town hall.
fn free_spots(lines: [Int]) -> List<Int> {
  var spots = List<Int>(), at = clearance
  last_line = lines.max() else return spots
  while at <= last_line + clearance {
    if lines.all(line => (line - at).abs() >= clearance) {
      spots.push(at)
      at += least_spacing
    } else {
      at += meter
    }
  }

  spots
}

// Spreads the boards evenly among the free spots.
fn places(count: Int, lines: [Int]) -> List<Int> {
  spots = free_spots(lines)
  List.filled_by(count, i => spots[(2 * i + 1) * spots.size / (2 * count)])
}

pub view Billboards(in_force: List<Law>, lines: List<Int>) {
  for i, at in places(in_force.size, lines) key i {
    <g transform="translate({in_centimeters(at)} 338)"><Billboard law={in_force[i]}/></g>
  }
}

// The origin is at the foot of the drawing.
view Billboard(law: Law) {
  live lines = wording.wrap(law.caption, caption_columns)

  <path d="M -84 50 h 10 v 114 h -10 Z M 74 50 h 10 v 114 h -10 Z" class="timber"/>
  <g class="law">
    <rect x="-115" y="-116" width="230" height="174" rx="6" class="timber"/>
    <rect x="-107" y="-108" width="214" height="158" fill="#fffaf0"/>
    <rect x="-107" y="-108" width="214" height="108" fill="#d5ecf5"/>
    <LawDrawing law={law}/>
    <g class="caption">
      for row, line in @lines key row { <text y={row * 22 - @lines.size * 11 + 43}>{line}</text> }
    </g>
  </g>
}
