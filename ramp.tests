import ./samples { usual_limits }

test "the hottest schedule ramps to the maximum from either side" {
  expect hottest_schedule(usual_limits, 2) == [110, 110]
  expect hottest_schedule(Limits { ..usual_limits, previous_supply_c: 103 }, 4)
    == [106, 109, 110, 110]
  expect hottest_schedule(Limits { ..usual_limits, previous_supply_c: 114 }, 3) == [111, 110, 110]
}
