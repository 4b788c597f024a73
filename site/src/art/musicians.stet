// The brass band, which fills the road behind the mayor.
import ../rules/band { Band }
import ../rules/units { in_centimeters }
import ./layout { mayor_x }
import ./townsfolk { Person }

// With no gap left, the drum touches the mayor's robe.
const touching_x = mayor_x - 146.0

pub view Musicians(band: Band, is_marching: Bool) {
  <g class="band" transform="translate({touching_x - in_centimeters(band.gap)} 0)">
    <Musician x={-70} y={548} is_marching={is_marching}><Trumpet/></Musician>
    <Musician x={24} y={548} is_marching={is_marching}><Tuba/></Musician>
    <Musician x={-100} y={610} is_marching={is_marching}><Tuba/></Musician>
    <Musician x={0} y={610} is_marching={is_marching}><Drum/></Musician>
    <Musician x={-130} y={674} is_marching={is_marching}><Trumpet/></Musician>
    <Musician x={-30} y={674} is_marching={is_marching}><Trumpet/></Musician>
  </g>
}

// It starts inside the part of the street that every window shows.
pub view Shout() {
  <text x="10" y="400" class="honk shout">"MOVE IT!"</text>
}

view Musician(x: Int, y: Int, is_marching: Bool, children: view()) {
  <g transform="translate({x} {y}) scale(1.15)">
    <ellipse rx="26" ry="6" cy="3" class="shadow"/>
    <g class.hopping={is_marching}>
      <Person seed={x + y} mood={:hopeful}>
        <g stroke="#2b1b2e" stroke-width="2" stroke-linejoin="round">
          <path d="M -20 -19 Q -21 -64 0 -63 Q 21 -64 20 -19 Z" fill="#2f4fa3"/>
          <path d="M -9 -52 h 18 M -9 -43 h 18 M -9 -34 h 18" stroke="#f6b93b" stroke-width="3"/>
          <ellipse cy="-120" rx="5" ry="11" fill="#fffaf0"/>
          <path d="M -15 -88 l -2 -26 h 34 l -2 21 l 9 5 Z" fill="#2f4fa3"/>
          children()
        </g>
      </Person>
    </g>
  </g>
}

view Drum() {
  <circle cx="28" cy="-42" r="28" fill="#d63a49"/>
  <circle cx="28" cy="-42" r="22" fill="#fffaf0"/>
  <path d="M -6 -52 L 22 -44" stroke-width="4"/>
  <circle cx="25" cy="-43" r="6" fill="#f6b93b"/>
}

view Trumpet() {
  <rect x="14" y="-72" width="20" height="11" rx="5" fill="#d9952b"/>
  <path d="M 2 -74 H 36 Q 48 -75 54 -86 V -57 Q 48 -68 36 -69 H 2 Z" fill="#f6b93b"/>
}

view Tuba() {
  <path
    d="M 2 -62 V -40 a 15 15 0 0 0 30 0 Q 30 -84 56 -104 L 14 -114 Q 24 -84 20 -42 h -8 V -62 Z"
    fill="#f6b93b"
  />
  <ellipse rx="24" ry="9" transform="translate(35 -109) rotate(14)" fill="#a86a1c"/>
}
