// A picture for each way that the election can go, in front of the town hall.
import ../rules/election { Ending }
import ../rules/head { Head }
import ../rules/walker { Walker }
import ./buildings { Buildings }
import ./face { SprungHead }
import ./geese { GooseBody }
import ./layout { Layer, mayor_x }
import ./mayor { Mayor }
import ./sky { Sky }
import ./street { Bunting, Road }
import ./townsfolk { Crowd }

table description(ending: Ending) -> Str {
  :statue     => "A bronze mayor on a plinth, with a goose on his hat"
  :reelected  => "The mayor in a rosette, beside an overflowing ballot box"
  :goose_wins => "A goose in the mayor’s hat and chain, and his head in a bin"
}

table light(ending: Ending) -> Literal {
  :statue     => "goose_fair"
  :reelected  => "market"
  :goose_wins => "polling"
}

pub view EndingPicture(ending: Ending) {
  live street = Layer { scroll: mayor_x }

  <svg
    class="scene {light(ending)}"
    viewBox="0 0 {layout.width} {layout.height}"
    preserveAspectRatio="xMidYMax meet"
    role="img"
    aria-label={description(ending)}
  >
    <Sky layer={@street}/>
    <Buildings layer={@street} town_hall_x={F64(layout.width / 2)}/>
    <Bunting layer={@street} y={-12} has_lanterns={false}/>
    <Road layer={@street}/>
    <Crowd layer={@street}/>
    <g transform="translate({layout.width / 2} 670)">
      match ending {
        :statue => <Statue/>
        :reelected => <Victor/>
        :goose_wins => <NewMayor/>
      }
    </g>
  </svg>
}

view Plinth(inscription: Str) {
  <ellipse rx="200" ry="20" class="shadow"/>
  <g class="inked" fill="#d8d2c8">
    <rect x="-150" y="-104" width="300" height="90"/>
    <rect x="-170" y="-122" width="340" height="22" rx="4"/>
    <rect x="-176" y="-22" width="352" height="24" rx="4"/>
  </g>
  <text y="-50" class="inscription">{inscription}</text>
}

view Statue() {
  <Plinth inscription="HE MEANT TO"/>
  <g transform="translate(0 -122)" class="bronze"><Mayor walker={Walker {}} head={Head {}}/></g>
  <g transform="translate(6 -546) scale(0.8)"><GooseBody wing_angle={0.0}/></g>
}

// Each has a place and an angle.
const ballots: [(Int, Int, Int)] = [
  (-50, -176, -24), (46, -180, 20), (0, -196, -4), (-20, -290, 28), (60, -330, -16),
]

view Victor() {
  <g transform="translate(-110 -10) scale(1.25)">
    <Mayor walker={Walker {}} head={Head {}}/>
    <g transform="translate(-44 -120)" class="inked" fill="#4f74d1">
      <path d="M -16 10 l -8 56 l 14 -8 l 10 10 l 10 -10 l 14 8 l -8 -56 Z"/>
      <circle r="28"/>
      <circle r="15" fill="#fffaf0"/>
    </g>
  </g>
  <g transform="translate(190 0)">
    <ellipse rx="130" ry="16" class="shadow"/>
    for i, (x, y, angle) in ballots key i {
      <g transform="translate({x} {y}) rotate({angle})" class="inked">
        <rect x="-28" y="-36" width="56" height="72" fill="#fffaf0"/>
        <path d="M -13 -16 l 26 26 m 0 -26 l -26 26" stroke="#c92f43" stroke-width="7"/>
      </g>
    }
    <rect x="-105" y="-160" width="210" height="160" rx="8" fill="#f6b93b" class="inked"/>
    <text y="-68" class="inscription">"VOTES"</text>
  </g>
}

view NewMayor() {
  <g transform="translate(130 0)">
    <Plinth inscription="HIS WORSHIP"/>
    <g transform="translate(0 -122) scale(3.4)">
      <GooseBody wing_angle={-25.0}/>
      <g class="inked" style.stroke-width="1.5">
        <path d="M -31 -58 Q -27 -36 -12 -53" fill="none" stroke="#f6b93b" stroke-width="4"/>
        <circle cx="-24" cy="-43" r="6" fill="#f6b93b"/>
        <path d="M -34 -90 l -2 -22 h 24 l -2 22 Z M -41 -90 h 34 v 3 h -34 Z" fill="#4a3a66"/>
        <path d="M -34 -96 h 20 v 5 h -20 Z" fill="#f6b93b"/>
      </g>
    </g>
  </g>
  <g transform="translate(-220 0)">
    <ellipse rx="115" ry="15" class="shadow"/>
    <g transform="translate(20 -110) rotate(-18)"><SprungHead head={Head {}}/></g>
    <path d="M -100 -150 H 100 L 82 0 H -82 Z" fill="#93a3ad" class="inked"/>
    <text y="-62" class="inscription">"PULP"</text>
  </g>
}
