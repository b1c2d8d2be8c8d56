test default_range {
  [28, 29, 30, 32, 29] => (26, 35)
  [28, 28, 28, 28, 28] => (26, 33)  // Widened to an octave.
  [1, 1, 1, 1, 1]      => (0, 7)
  [60, 62, 64, 66, 68] => (58, 69)
  [65, 65, 65, 65, 65] => (62, 69)  // Widened downward, since nothing is above B9.
}
