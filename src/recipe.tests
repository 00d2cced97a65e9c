test max_turns {
  4, 4   => 20
  6, 5   => 37
  7, 7   => 61
  7, 10  => 87
  8, 10  => 99
  10, 10 => 99
}
