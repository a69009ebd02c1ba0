test "a limit is set to the nearest half decibel in its range, and leaves the other alone" {
  var limits = Limits { ceiling: -6 * db, noise: -50 * db }
  limits.set(:ceiling, -1230)
  expect (limits.level_of(:ceiling), limits.level_of(:noise)) == (-1250, -5000)
  limits.set(:noise, -9000)
  expect limits == Limits { ceiling: -1250, noise: -7800 }
}
