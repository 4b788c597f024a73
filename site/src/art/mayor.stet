// The whole carnival figure. The origin is on the ground, between the walker's feet.
import ../rules/head { Head }
import ../rules/units { in_centimeters }
import ../rules/walker { Walker, top_side_speed, top_speed }
import ./face { SprungHead }

pub view Mayor(walker: Walker, head: Head) {
  live effort =
    max(F64(walker.speed) / F64(top_speed), F64(walker.side_speed.abs()) / F64(top_side_speed))
  live stride = (in_centimeters(walker.distance + walker.across / 2) / 14.0).sin() * @effort
  live flop = head.nod.lean() * -24.0 + @stride * 5.0

  <ellipse rx="88" ry="17" class="shadow"/>
  <g class="inked">
    <Leg x={-14} angle={@stride * 26.0}/>
    <Leg x={12} angle={@stride * -26.0}/>
    <g transform="translate(0 {@stride.abs() * 2.0})">
      <Arm x={52} angle={@flop - 38.0}/>
      <Robe/>
      <Peephole/>
      <Arm x={-56} angle={@flop + 22.0}/>
    </g>
  </g>
  <g transform="translate(0 -180)"><SprungHead head={head}/></g>
}

view Leg(x: Int, angle: F64) {
  <g transform="translate({x} -54) rotate({angle})">
    <path d="M -5 0 V 46 H 5 V 0" fill="#fffaf0"/>
    <path d="M -3 24 h 6 M -3 34 h 6" stroke="#2a9d8f" stroke-width="4"/>
    <path d="M -8 43 H 6 Q 21 45 21 55 H -8 Z" fill="#f6b93b"/>
  </g>
}

view Arm(x: Int, angle: F64) {
  <g transform="translate({x} -156) rotate({angle})">
    <circle cy="82" r="16" fill="white"/>
    <path d="M -4 88 v 8 M 5 88 v 8" stroke-width="2"/>
    <path d="M -14 0 A 14 14 0 0 1 14 0 L 18 62 H -18 Z" fill="#b92d3d"/>
    <rect x="-21" y="58" width="42" height="14" rx="7" fill="#fffaf0"/>
  </g>
}

view Robe() {
  <path d="M -44 -178 C -80 -160 -84 -90 -80 -44 H 82 C 94 -100 78 -160 44 -178 Z" fill="#d63a49"/>
  <path d="M -12 -176 C -22 -130 -20 -80 -16 -44 H 56 C 66 -90 56 -140 30 -176 Z" fill="#27607a"/>
  <rect x="-86" y="-54" width="174" height="20" rx="10" fill="#fffaf0"/>
  <path d="M -68 -44 H 76" stroke-dasharray="0 23" stroke-width="5"/>
  <g fill="none" stroke-dasharray="0 11">
    <path d="M -42 -168 Q 22 -102 54 -166" stroke-width="13"/>
    <path d="M -42 -168 Q 22 -102 54 -166" stroke-width="9" stroke="#f6b93b"/>
  </g>
  <circle cx="17" cy="-126" r="15" fill="#f6b93b"/>
  <circle cx="17" cy="-126" r="7" fill="#ffe49a" stroke-width="2"/>
  <ellipse cy="-176" rx="54" ry="14" fill="#fffaf0"/>
}

// The person inside looks out through the waistcoat.
view Peephole() {
  <rect x="-4" y="-98" width="50" height="26" rx="9" fill="#1c1220"/>
  for x in [13, 31] {
    <g stroke="none">
      <ellipse cx={x} cy="-85" rx="6" ry="7" fill="white"/>
      <circle cx={x + 2} cy="-85" r="3" fill="#1c1220"/>
    </g>
  }
}
