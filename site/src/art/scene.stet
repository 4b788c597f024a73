// The parade, as it's seen from across the street.
import ../rules/day { Day }
import ../rules/law { Law }
import ../rules/parade { Parade }
import ../rules/units { in_centimeters }
import ./buildings { Buildings }
import ./billboards { Billboards }
import ./geese { Geese }
import ./layout { Layer, mayor_x, road_y }
import ./mayor { Mayor }
import ./musicians { Musicians, Shout }
import ./petitioner { Petitioner }
import ./sky { Sky }
import ./street { Bunting, Road }
import ./townsfolk { Crowd }

// How fast each layer slides by, where the road is 1.
const hills_rate = 0.15
const buildings_rate = 0.8
const near_bunting_rate = 1.25

pub view Scene(parade: Parade, day: Day, laws: List<Law>) {
  live walked = in_centimeters(parade.walker.distance)
  live road = Layer { scroll: @walked }
  live backdrop = Layer { scroll: @walked * buildings_rate }
  live lines = parade.petitions.map(petition => Int(petition.at))
  live is_band_marching = parade.is_under_way() or parade.walker.speed > 0

  <svg
    class="scene {day.name}"
    viewBox="0 0 {layout.width} {layout.height}"
    preserveAspectRatio="xMidYMax meet"
    role="img"
    aria-label="A giant papier-mache mayor in a street hung with bunting"
  >
    <Sky layer={Layer { scroll: @walked * hills_rate }}/>
    <Buildings
      layer={@backdrop}
      town_hall_x={in_centimeters(parade.length) * buildings_rate + 300.0}
    />
    <Bunting layer={@backdrop} y={278} has_lanterns={day == :lanterns}/>

    // This hangs behind the placards, or its flags would hide their stamps.
    <Bunting
      layer={Layer { scroll: @walked * near_bunting_rate }}
      y={-12}
      has_lanterns={day == :lanterns}
    />
    <g class="road" transform={@road.transform()}>
      <Road layer={@road}/>
      <Crowd layer={@road}/>
      <Billboards in_force={laws} lines={@lines}/>
      for position, petition in parade.petitions key position {
        <Petitioner petition={petition} hint={day.hint(petition)}/>
      }
    </g>
    <Musicians band={parade.band} is_marching={@is_band_marching}/>
    <g transform={@road.transform()}><Geese parade={parade} is_near_side={false}/></g>
    <g class="mayor" transform="translate({mayor_x} {road_y(parade.walker.across)})">
      <Mayor walker={parade.walker} head={parade.head}/>
    </g>
    <g transform={@road.transform()}><Geese parade={parade} is_near_side={true}/></g>
    if @is_band_marching and parade.band.is_shoving() { <Shout/> }
  </svg>
}
