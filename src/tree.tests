test is_each_once {
  [2, 0, 1], 3 => true
  [0, 1], 3    => false
  [0, 1, 1], 3 => false
  [0, 1, 3], 3 => false
}
