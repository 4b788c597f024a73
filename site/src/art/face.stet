// The mayor's head and the spring that it sits on. The origin is the foot of the spring.
import ../rules/head { Head }
import ./globe { Globe, Placement }

const radius = 84.0

// At rest he looks partly up the street and partly at us, so that both motions show.
const resting_turn = 20.0

pub view SprungHead(head: Head) {
  live nod = head.nod.lean()
  live ball = Globe { turn: resting_turn + head.shake.lean() * 62.0, tilt: @nod * 36.0 }

  <g class="inked">
    <g class="neck" transform="rotate({(@nod * 16.0).to_fixed(1)})">
      <Coil/>
      <g transform="translate({head.shake.lean() * 9.0} {@nod * 18.0 - 34.0}) rotate({@nod * 12.0})">
        <g transform="translate(0 {-radius})">
          <Ears ball={@ball} in_front={false}/>
          <circle r={radius} fill="#f7c9a0"/>
          <path
            d="M -79 -22 A 82 82 0 0 0 45 69 A 98 98 0 0 1 -79 -22"
            fill="#e8ab80"
            stroke="none"
          />
          <Ears ball={@ball} in_front={true}/>
          <Face ball={@ball} head={head}/>
          <Hat nod={@nod}/>
        </g>
      </g>
    </g>
  </g>
}

view Coil() {
  for turn in 0..6 {
    <g transform="translate(0 {-turn * 10}) rotate(-8)" fill="none">
      <ellipse rx="19" ry="6" stroke-width="7"/>
      <ellipse rx="19" ry="6" stroke="#dfe6ec" stroke-width="3"/>
    </g>
  }
}

view Painted(at: Placement, children: view()) {
  <g transform={at.transform} visibility={if at.is_in_front { "visible" } else { "hidden" }}>
    children()
  </g>
}

view Face(ball: Globe, head: Head) {
  <Painted at={ball.place(-62.0, 40.0, 78.0)}><Newsprint/></Painted>
  for side in [-1, 1] {
    <Painted at={ball.place(F64(side) * 42.0, 13.0, 80.0)}>
      <circle r="16" fill="#f08a7c" stroke="none"/>
    </Painted>
    <Painted at={ball.place(F64(side) * 20.0, -13.0, 82.0)}><Eye head={head}/></Painted>
  }
  <Painted at={ball.place(0.0, 36.0, 79.0)}>
    <path d="M -29 -8 Q 0 0 29 -8 Q 24 24 0 24 Q -24 24 -29 -8 Z" fill="#8c2433"/>
    <path d="M -26 -6 Q 0 1 26 -6 L 23 6 Q 0 12 -23 6 Z" fill="white" stroke="none"/>
  </Painted>
  <Painted at={ball.place(0.0, 20.0, 88.0)}>
    for side in [-1, 1] {
      <path
        transform="scale({side} 1)"
        d="M 0 -8 C 20 -20 34 6 48 -4 Q 55 -9 52 -18 C 72 4 40 26 0 7 Z"
        fill="#fffaf0"
      />
    }
  </Painted>
  <g class="nose" transform={ball.place_round(0.0, 4.0, 100.0).transform}>
    <circle r="20" fill="#ec7663"/>
    <ellipse cx="5" cy="-8" rx="6" ry="4" fill="#ffd3c4" stroke="none"/>
  </g>
}

// The pupils are loose, and roll with the head.
view Eye(head: Head) {
  <ellipse rx="16" ry="18" fill="white"/>
  <g transform="translate({2.0 + head.shake.lean() * 6.0} {head.nod.lean() * 9.0})" stroke="none">
    <circle r="8" fill="#2b1b2e"/>
    <circle cx="3" cy="-3" r="2.5" fill="white"/>
  </g>
  <path d="M -19 -20 Q 0 -42 19 -20 Q 0 -27 -19 -20 Z" fill="#fffaf0" stroke-width="2.5"/>
}

// The paint has chipped here, and the paper shows through.
view Newsprint() {
  <path d="M -13 -9 L 4 -12 L 14 -6 L 11 10 L -10 11 Z" fill="#f3eee0" stroke="none"/>
  <path d="M -8 -5 h 16 M -8 0 h 17 M -7 5 h 11" stroke="#8b8478" stroke-width="1.5"/>
}

view Ears(ball: Globe, in_front: Bool) {
  for side in [-1, 1] {
    ear = ball.place_round(F64(side) * 90.0, 0.0, 88.0)
    if ear.is_in_front == in_front {
      <g transform="{ear.transform} scale({side} 1)">
        <path
          d="M -12 -38 a 12 12 0 0 1 22 -2 a 12 12 0 0 1 6 21 a 14 14 0 0 1 -26 4 a 13 13 0 0 1 -2 -23"
          fill="#fffaf0"
        />
        <ellipse cy="4" rx="13" ry="19" fill="#f7c9a0"/>
        <path d="M -2 -4 q 9 6 0 16" fill="none" stroke-width="2"/>
      </g>
    }
  }
}

view Hat(nod: F64) {
  <g transform="translate(-4 {nod * 9.0 - 73.0}) rotate(-5)">
    <ellipse rx="66" ry={12.0 + nod * 9.0} fill="#3b2d4f"/>
    <path d="M -38 -2 L -44 -54 H 44 L 38 -2 Q 0 {7.0 + nod * 8.0} -38 -2 Z" fill="#4a3a63"/>
    <path
      d="M -38 -2 L -40 -18 Q 0 {nod * 8.0 - 9.0} 40 -18 L 38 -2 Q 0 {7.0 + nod * 8.0} -38 -2 Z"
      fill="#f6b93b"
    />
    <ellipse cy="-54" rx="44" ry={8.0 + nod * 7.0} fill="#5d4b7a"/>
  </g>
}
