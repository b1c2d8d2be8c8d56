test around {
  [28, 29, 30, 32, 29] => Range(26, 35)
  [28, 28, 28, 28, 28] => Range(26, 33)  // Widened to an octave.
  [1, 1, 1, 1, 1]      => Range(0, 7)
  [60, 62, 64, 66, 68] => Range(58, 69)
  [65, 65, 65, 65, 65] => Range(62, 69)  // Widened downward, since nothing is above B9.
}
