test "each unit is recognized, and is taken for no other" {
  unit = each("ea mm cm m km in ft yd m2 m3 mg g kg oz lb ml l gal".words().list())
  expect unit_of(each("{unit}", "{unit.upper_ascii()}. Red"))?.symbol == unit
}

test unit_of {
  "each"       => :piece
  "PC"         => :piece
  "pcs. Bolts" => :piece
  ""           => none
  "Inner tube" => none
  "L-bracket"  => none
  "M2.5 screw" => none
  "Red m"      => none
}
