fn is_bumped(ahead: Int, aside: Int) -> Bool {
  Goose { at: ahead * centimeter, across: aside * centimeter }.is_touching(Walker {})
}

test is_bumped {
  70, 0   => true
  71, 0   => false
  0, 0    => true
  -1, 0   => false
  50, 33  => true
  50, 34  => false
  50, -33 => true
  50, -34 => false
}
