// A small drawing of each law. The origin is the middle of its foot, and it has 107 to each side
// and 108 above.
import ../rules/law { Law }
import ./geese { GooseBody }

const red: Literal = "#d63a49"
const gold: Literal = "#f6b93b"
const blue: Literal = "#4f74d1"
const grass: Literal = "#6fb35f"
const water: Literal = "#6fb7e0"
const stone: Literal = "#c4bcb0"
const wood: Literal = "#b07a48"
const skin: Literal = "#f8d5b5"

pub view LawDrawing(law: Law) {
  <g class="drawing inked">
    match law {
      :mended_bridge => <MendedBridge/>
      :second_book => <SecondBook/>
      :hospital_roof => <HospitalRoof/>
      :free_soup => <FreeSoup/>
      :lit_lamps => <LitLamps/>
      :fire_buckets => <FireBuckets/>
      :park_swing => <ParkSwing/>
      :elm_trees => <ElmTrees/>
      :fixed_clock => <FixedClock/>
      :well_lid => <WellLid/>
      :paid_teachers => <PaidTeachers/>
      :house_numbers => <HouseNumbers/>
      :plugged_ferry => <PluggedFerry/>
      :hilltop_bench => <HilltopBench/>
      :no_saturdays => <NoSaturdays/>
      :sneeze_tax => <SneezeTax/>
      :goose_treasurer => <GooseTreasurer/>
      :custard_canal => <CustardCanal/>
      :paved_pond => <PavedPond/>
      :moon_war => <MoonWar/>
      :no_birthdays => <NoBirthdays/>
      :bakery_fireworks => <BakeryFireworks/>
      :buttered_steps => <ButteredSteps/>
      :police_bees => <PoliceBees/>
      :sold_river => <SoldRiver/>
      :dawn_bagpipes => <DawnBagpipes/>
      :square_wheels => <SquareWheels/>
      :baths_shark => <BathsShark/>
    }
  </g>
}

view Ground(color: Literal) {
  <rect x="-107" y="-14" width="214" height="14" fill={color}/>
}

view Night() {
  <rect x="-107" y="-108" width="214" height="108" fill="#3d3575"/>
}

view MendedBridge() {
  <rect x="-107" y="-26" width="214" height="26" fill={water}/>
  <path d="M -107 0 V -50 Q 0 -84 107 -50 V 0 H 66 Q 60 -50 0 -50 Q -60 -50 -66 0 Z" fill={stone}/>
  <path
    d="M -107 -68 Q 0 -102 107 -68 M -80 -57 v -18 M -42 -64 v -18 M 42 -64 v -18 M 80 -57 v -18"
    fill="none"
  />
  <rect x="-24" y="-72" width="48" height="24" fill={gold}/>
  <path d="M -17 -65 h 0 M 17 -65 h 0 M -17 -55 h 0 M 17 -55 h 0" stroke-width="4"/>
}

view SecondBook() {
  <rect x="-84" y="-18" width="168" height="12" fill={wood}/>
  <rect x="-44" y="-92" width="30" height="74" fill={red}/>
  <path d="M -44 -80 h 30 M -44 -30 h 30" stroke={gold}/>
  <g transform="translate(8 -18) rotate(-16)">
    <rect y="-72" width="30" height="72" fill={blue}/>
    <path d="M 0 -60 h 30 M 0 -12 h 30" stroke={gold}/>
  </g>
  <path d="M 40 -88 l 10 -8 M 48 -72 l 14 -3 M 52 -56 l 13 3"/>
}

view HospitalRoof() {
  <path
    d="M -92 -98 l -4 12 M -72 -102 l -4 12 M -96 -70 l -4 12 M 76 -102 l -4 12 M 98 -92 l -4 12 M 100 -62 l -4 12"
    stroke={blue}
  />
  <rect x="-62" y="-60" width="124" height="60" fill="white"/>
  <path d="M -80 -58 L 0 -102 L 80 -58 Z" fill={red}/>
  <path d="M 0 -46 v 32 M -16 -30 h 32" stroke={red} stroke-width="11" stroke-linecap="butt"/>
  <path d="M -50 -42 h 20 v 22 h -20 Z M 30 -42 h 20 v 22 h -20 Z" fill={water}/>
}

view FreeSoup() {
  <Ground color="white"/>
  <path d="M 22 -54 L 66 -98" stroke-width="6"/>
  <path d="M -58 -56 H 58 Q 58 -6 0 -6 Q -58 -6 -58 -56 Z" fill={red}/>
  <ellipse cy="-56" rx="58" ry="9" fill={gold}/>
  <path d="M -30 -72 q -9 -8 0 -14 t 0 -14 M -4 -72 q -9 -8 0 -14 t 0 -14" fill="none"/>
  <path
    d="M -88 -88 h 0 M -78 -58 h 0 M -94 -36 h 0 M 88 -72 h 0 M 80 -40 h 0"
    stroke="white"
    stroke-width="9"
  />
}

view LitLamps() {
  <Night/>
  for x in [-54, 54] {
    <g transform="translate({x} 0)">
      <circle cy="-72" r="33" fill={gold} fill-opacity="0.4" stroke="none"/>
      <path d="M -4 0 V -56 H 4 V 0 Z M -18 -86 L 0 -100 L 18 -86 Z" fill={stone}/>
      <path d="M -10 -56 L -15 -86 H 15 L 10 -56 Z" fill="#fff0b8"/>
    </g>
  }
}

view FireBuckets() {
  <rect x="-100" y="-98" width="200" height="10" fill={wood}/>
  for x in [-66, 0, 66] {
    <g transform="translate({x} 0)">
      <path d="M -25 -60 Q 0 -124 25 -60" fill="none"/>
      <path d="M -26 -60 H 26 L 19 -10 H -19 Z" fill={red}/>
      <ellipse cy="-60" rx="26" ry="6" fill={water}/>
      <path d="M 0 -46 q 16 20 0 26 q -16 -6 0 -26" fill={gold} stroke="none"/>
    </g>
  }
}

view ParkSwing() {
  <Ground color={grass}/>
  <path d="M -80 -8 L -58 -98 H 58 L 80 -8" fill="none" stroke={wood} stroke-width="9"/>
  <g transform="translate(0 -96) rotate(-16)">
    <path d="M -20 0 V 66 M 20 0 V 66 M -6 68 v 12 M 6 68 v 12"/>
    <path d="M -14 64 Q -12 36 0 36 Q 12 36 14 64 Z" fill={red}/>
    <circle cy="28" r="11" fill={skin}/>
    <rect x="-27" y="63" width="54" height="7" fill={gold}/>
  </g>
}

view ElmTrees() {
  <Ground color={stone}/>
  for x in [-66, 0, 66] {
    <g transform="translate({x} {x.abs() / -11})">
      <rect x="-5" y="-44" width="10" height="40" fill={wood}/>
      <path
        d="M -16 -38 a 16 16 0 0 1 -7 -30 a 23 26 0 0 1 46 0 a 16 16 0 0 1 -7 30 Z"
        fill={grass}
      />
    </g>
  }
}

view FixedClock() {
  <path d="M -50 0 V -86 L 0 -105 L 50 -86 V 0 Z" fill={stone}/>
  <circle cy="-47" r="37" fill="white"/>
  <path d="M 0 -79 v 5 M 0 -15 v -5 M -32 -47 h 5 M 32 -47 h -5"/>
  <path d="M -14 -58 L 0 -47 L 20 -66" fill="none" stroke-width="5"/>
  <path
    d="M -66 -64 q -10 16 0 32 M -80 -72 q -14 24 0 48 M 66 -64 q 10 16 0 32 M 80 -72 q 14 24 0 48"
    fill="none"
  />
}

view WellLid() {
  <Ground color={grass}/>
  <path d="M -48 -46 V -84 M 48 -46 V -84" stroke={wood} stroke-width="7"/>
  <path d="M -66 -82 L -44 -103 H 44 L 66 -82 Z" fill={red}/>
  <path
    d="M -52 -42 H 52 V -6 H -52 Z M -52 -24 H 52 M -18 -42 v 18 M 18 -42 v 18 M 0 -24 v 18"
    fill={stone}
  />
  <circle cy="-65" r="6" fill={gold}/>
  <path d="M -58 -42 Q 0 -80 58 -42 Z" fill={gold}/>
}

view PaidTeachers() {
  <rect x="-96" y="-98" width="122" height="76" fill="#2f5445"/>
  <text x="-35" y="-50" fill="white">"2+2=4"</text>
  <path
    d="M 48 -58 C 12 -4 40 -4 62 -4 C 84 -4 112 -4 76 -58 l 8 -16 h -44 Z M 48 -58 H 76"
    fill={gold}
  />
  <text x="62" y="-18">"£"</text>
}

view HouseNumbers() {
  for number in 1..=3 {
    <g transform="translate({number * 68 - 136} 0)">
      <rect x="-29" y="-68" width="58" height="68" fill="white"/>
      <path d="M -33 -68 L 0 -100 L 33 -68 Z" fill={blue}/>
      <rect x="-11" y="-30" width="22" height="30" fill={red}/>
      <text y="-39">{number}</text>
    </g>
  }
}

view PluggedFerry() {
  <rect x="-107" y="-22" width="214" height="22" fill={water}/>
  <rect x="6" y="-98" width="18" height="26" fill={gold}/>
  <path d="M -42 -52 V -78 H 42 V -52 Z M -24 -65 h 0 M 0 -65 h 0 M 24 -65 h 0" fill="white"/>
  <path d="M -90 -54 H 90 L 66 -12 H -70 Z" fill={red}/>
  <circle cx="-22" cy="-32" r="13"/>
  <path d="M -22 -42 L -56 -44 V -18 L -22 -22 Z" fill="#e8c48a"/>
}

view HilltopBench() {
  <circle cx="80" cy="-84" r="15" fill={gold}/>
  <path d="M -107 0 Q 0 -90 107 0 Z" fill={grass}/>
  <path d="M -30 -40 V -96 M 30 -40 V -96" stroke-width="5"/>
  <path
    d="M -42 -96 h 84 v 10 h -84 Z M -42 -81 h 84 v 10 h -84 Z M -48 -64 h 96 v 9 h -96 Z"
    fill={wood}
  />
}

view NoSaturdays() {
  <rect x="-52" y="-96" width="104" height="88" fill="white"/>
  <rect x="-52" y="-96" width="104" height="20" fill={blue}/>
  <path d="M -28 -103 v 14 M 28 -103 v 14" stroke-width="5"/>
  <path d="M -42 -68 L 42 -16 M 42 -68 L -42 -16" stroke={red} stroke-width="5"/>
  <text y="-32">"SAT"</text>
}

view SneezeTax() {
  <circle cx="-58" cy="-58" r="38" fill={skin}/>
  <path d="M -66 -76 l 12 6 l -12 5" fill="none"/>
  <circle cx="-22" cy="-62" r="12" fill={red}/>
  <ellipse cx="-42" cy="-40" rx="8" ry="9"/>
  <path d="M -4 -68 l 22 -10 M -2 -58 h 26 M -6 -48 l 20 10" stroke={blue}/>
  <path d="M 36 -78 h 0 M 46 -62 h 0 M 64 -72 h 0 M 66 -54 h 0" stroke={gold} stroke-width="14"/>
  <rect x="34" y="-42" width="66" height="38" fill={stone}/>
  <text x="67" y="-14">"TAX"</text>
}

view GooseTreasurer() {
  <path d="M -100 0 Q -60 -30 0 -30 Q 60 -30 100 0 Z" fill={gold}/>
  <path d="M -66 -8 h 12 M -30 -16 h 12 M 4 -8 h 12 M 44 -12 h 12"/>
  <g transform="translate(-20 -24) scale(0.85)"><GooseBody wing_angle={-20.0}/></g>
  <rect x="40" y="-68" width="52" height="52" rx="4" fill={stone}/>
  <text x="66" y="-33">"£"</text>
}

view CustardCanal() {
  <path d="M -107 0 V -44 q 18 -14 36 0 t 36 0 t 36 0 t 36 0 t 36 0 t 34 0 V 0 Z" fill="#ffe066"/>
  <g transform="translate(-14 -44) rotate(-9)">
    <rect x="-30" y="-40" width="56" height="22" fill={red}/>
    <path d="M -64 -20 H 64 L 52 6 H -52 Z" fill={blue}/>
  </g>
  <path d="M -84 -18 q 12 8 24 0 M 10 -16 q 12 8 24 0 M 78 -62 q 0 -14 10 -20" fill="none"/>
  <circle cx="78" cy="-54" r="10" fill={red}/>
}

view PavedPond() {
  <rect x="-107" y="-56" width="214" height="56" fill={grass}/>
  <ellipse cy="-28" rx="92" ry="23" fill={stone}/>
  <path d="M -90 -28 H 90 M -50 -47 v 19 M 0 -50 v 22 M 50 -47 v 19 M -26 -28 v 22 M 26 -28 v 22"/>
  <path d="M -24 -78 l -16 5 l 16 5 Z" fill={red}/>
  <path
    d="M -20 -62 A 13 13 0 1 1 -2 -64 Q 20 -58 34 -70 C 36 -24 -34 -26 -20 -62 Z M -16 -76 h 0"
    fill={gold}
  />
  <text x="54" y="-74">"?"</text>
}

view MoonWar() {
  <Night/>
  <circle cx="66" cy="-72" r="28" fill="#f4f0dc"/>
  <path d="M 50 -84 l 10 6 M 80 -84 l -10 6 M 56 -58 q 10 -10 20 0" fill="none"/>
  <rect
    x="-92"
    y="-40"
    width="72"
    height="24"
    rx="11"
    transform="rotate(-24 -70 -24)"
    fill={stone}
  />
  <circle cx="-68" cy="-19" r="16" fill={wood}/>
  <circle cx="12" cy="-62" r="8" fill={gold}/>
  <path d="M -16 -52 l 12 -5" stroke="white"/>
}

view NoBirthdays() {
  <rect x="-36" y="-56" width="72" height="34" rx="4" fill="#f2b5c8"/>
  <path d="M -36 -46 q 9 10 18 0 t 18 0 t 18 0 t 18 0 M -42 -22 h 84" fill="none"/>
  <path d="M -18 -58 v -14 M 0 -58 v -14 M 18 -58 v -14" stroke={blue} stroke-width="5"/>
  <path d="M -18 -81 h 0 M 0 -81 h 0 M 18 -81 h 0" stroke={gold} stroke-width="9"/>
  <path
    d="M -34 -88 A 48 48 0 0 0 34 -20 A 48 48 0 0 0 -34 -88 L 34 -20"
    fill="none"
    stroke={red}
    stroke-width="7"
  />
}

view BakeryFireworks() {
  <Night/>
  for x in [-72, 72] {
    <path
      transform="translate({x} -74)"
      d="M 0 -10 v -16 M 0 10 v 16 M -10 0 h -16 M 10 0 h 16 M 7 7 l 11 11 M -7 7 l -11 11 M 7 -7 l 11 -11 M -7 -7 l -11 -11"
      stroke={gold}
    />
  }
  <path d="M -34 -44 L -38 -74 L -16 -58 L 0 -84 L 16 -58 L 38 -76 L 34 -44 Z" fill={gold}/>
  <path d="M -44 -76 L -10 -104 L 40 -94 Z" fill={red}/>
  <rect x="-44" y="-46" width="88" height="46" fill={skin}/>
  <path
    d="M -28 -12 Q -30 -36 0 -36 Q 30 -36 28 -12 Z M -12 -30 l 4 8 M 6 -30 l 4 8"
    fill="#d9953b"
  />
}

view ButteredSteps() {
  <path d="M -107 0 V -72 H -52 V -50 H -4 V -28 H 44 V -8 H 107 V 0 Z" fill={stone}/>
  <path
    d="M -102 -71 H -52 V -49 H -4 V -27 H 44 V -8 H 90"
    fill="none"
    stroke="#ffe066"
    stroke-width="8"
  />
  <rect x="-98" y="-96" width="40" height="21" rx="3" fill="#ffe066"/>
  <g transform="translate(44 -62) rotate(115)">
    <path d="M -5 18 l -12 24 M 5 18 l 10 26 M -10 -8 l -16 -10 M 10 -8 l 16 -8" stroke-width="5"/>
    <rect x="-12" y="-14" width="24" height="36" rx="9" fill={blue}/>
    <circle cy="-26" r="11" fill={skin}/>
  </g>
}

view PoliceBees() {
  for x in [-52, 50] {
    <g transform="translate({x} {x / 6 - 42})">
      <ellipse cx="-12" cy="-26" rx="11" ry="17" fill="white"/>
      <path d="M -32 -4 l -14 4 l 14 4 Z"/>
      <ellipse cx="-4" rx="30" ry="19" fill={gold}/>
      <path d="M -18 -14 v 28 M -3 -16 v 32" stroke-width="6"/>
      <path d="M 12 -6 a 14 14 0 1 0 28 0 Z M 31 0 h 0" fill={gold}/>
      <path d="M 9 -7 h 4 Q 12 -40 26 -40 Q 40 -40 39 -7 h 5 Z" fill={blue}/>
      <circle cx="27" cy="-21" r="4" fill="white" stroke="none"/>
    </g>
  }
}

view SoldRiver() {
  <rect x="-107" y="-40" width="214" height="40" fill={water}/>
  <rect x="-44" y="-60" width="8" height="46" fill={wood}/>
  <rect x="-88" y="-96" width="96" height="38" transform="rotate(-4)" fill={red}/>
  <text x="-40" y="-68" transform="rotate(-4)" fill="white">"SOLD"</text>
  <path d="M 36 -68 Q 66 -96 94 -70 Q 66 -42 36 -68 l -14 -12 v 24 Z M 80 -72 h 0" fill={gold}/>
  <path d="M 52 -46 h 30 v 20 h -30 Z m 10 0 v -8 h 10 v 8" fill={wood}/>
}

view DawnBagpipes() {
  <path d="M 16 -14 a 42 42 0 0 1 84 0 Z" fill={gold}/>
  <Ground color={grass}/>
  <path
    d="M -46 -52 L -82 -92 M -38 -54 L -56 -100 M -28 -54 L -28 -98 M -4 -36 L 14 -10"
    stroke={wood}
    stroke-width="7"
  />
  <ellipse cx="-36" cy="-40" rx="38" ry="22" fill={red}/>
  <path d="M -52 -58 v 36 M -24 -59 v 38 M -71 -40 h 70" stroke={grass} stroke-width="4"/>
  <path
    d="M 14 -74 a 5 4 0 1 1 0 -1 v -22 l 22 -4 v 22 a 5 4 0 1 1 0 -1"
    fill="none"
    stroke-width="4"
  />
}

view SquareWheels() {
  <Ground color={stone}/>
  <path d="M 66 -58 L 100 -72" stroke-width="6"/>
  <path d="M -62 -78 Q 0 -124 62 -78 Z" fill={gold}/>
  <path d="M -76 -80 H 76 L 66 -44 H -66 Z" fill={red}/>
  for x in [-62, 20] {
    <path d="M {x} -54 h 42 v 42 h -42 Z l 42 42 m 0 -42 l -42 42" fill={wood} stroke-width="4"/>
  }
}

view BathsShark() {
  <path d="M -34 -36 Q -26 -84 18 -96 Q 4 -66 22 -36 Z" fill="#7d8b99"/>
  <rect x="-107" y="-40" width="214" height="40" fill={water}/>
  <path
    d="M 66 -10 V -70 q 0 -14 14 -14 M 88 -10 V -70 q 0 -14 14 -14 M 66 -60 h 22 M 66 -42 h 22 M 66 -24 h 22"
    fill="none"
    stroke-width="4"
  />
  <path d="M -98 -42 a 22 10 0 0 0 44 0 l -12 3 l 2 -7 l -7 -6 Q -98 -54 -98 -42 Z" fill={red}/>
  <path d="M -46 -24 q 10 8 20 0 t 20 0 t 20 0 t 20 0" fill="none" stroke="white"/>
}
