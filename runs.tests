test stretch_number {
  0, 10   => 0
  9, 10   => 0
  10, 10  => 1
  -1, 10  => -1
  -10, 10 => -1
  -11, 10 => -2
}
