// The parade, as it's seen from across the street.
import ../rules/parade { Parade }
import ./layout { mayor_x, road_y }
import ./mayor { Mayor }

pub view Scene(parade: Parade) {
  <svg
    class="scene"
    viewBox="0 0 {layout.width} {layout.height}"
    preserveAspectRatio="xMidYMax meet"
    role="img"
    aria-label="A giant papier-mache mayor in a street hung with bunting"
  >
    <g class="mayor" transform="translate({mayor_x} {road_y(parade.walker.across)})">
      <Mayor walker={parade.walker} head={parade.head}/>
    </g>
  </svg>
}
