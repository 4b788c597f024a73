// What there is to see in town while a proposal stands approved.

pub table Law      | caption: Str {
  mended_bridge    | "The bridge, mended"
  second_book      | "Both of the library’s books"
  hospital_roof    | "A roof on the hospital"
  free_soup        | "Free soup all winter"
  lit_lamps        | "The lamps, lit at night"
  fire_buckets     | "The fire brigade’s buckets"
  park_swing       | "A swing in the park"
  elm_trees        | "Trees on Elm Street"
  fixed_clock      | "The town clock, fixed"
  well_lid         | "A lid on the well"
  paid_teachers    | "Pay for the teachers"
  house_numbers    | "Numbers on the houses"
  plugged_ferry    | "A plug in the ferry"
  hilltop_bench    | "A bench on the hill"
  no_saturdays     | "No more Saturdays"
  sneeze_tax       | "A tax on sneezing"
  goose_treasurer  | "A goose in the treasury"
  custard_canal    | "Custard in the canal"
  paved_pond       | "The duck pond, paved"
  moon_war         | "At war with the moon"
  no_birthdays     | "No more birthdays"
  bakery_fireworks | "Fireworks in the bakery"
  buttered_steps   | "Butter on the town hall steps"
  police_bees      | "Bees on the beat"
  sold_river       | "The river, sold"
  dawn_bagpipes    | "Bagpipes at dawn"
  square_wheels    | "Square wheels for all"
  baths_shark      | "A shark in the town baths"
}
