test "only the satellite's tries that sent a piece double the wait past 30 s" {
  var satellite = Retries(:satellite), phone = Retries(:phone)
  for seconds in [1, 2, 4, 8, 16, 32, 64, 128, 256, 300, 300] {
    expect satellite.add_failure(:failed) == 1s * seconds
    expect satellite.add_failure(:aborted) <= 30s and phone.add_failure(:failed) <= 30s
  }

  satellite.reset()
  expect satellite.add_failure(:refused(404)) == 1s and satellite.failures == 1
}
