test to_kg {
  1_004 => 1.00
  1_005 => 1.01
}

test percent {
  1, 3   => 33.3
  1, 16  => 6.3
  -1, 16 => -6.3
}
