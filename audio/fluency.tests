import ./helpers { played }

test "fluent speech rises by 10 dB, for longer than a click, and falls again" {
  expect is_fluent(played([(40, 5), (50, 5), (40, 5)]))
  expect not is_fluent(played([(40, 5), (49, 5), (40, 5)]))
  expect not is_fluent(played([(40, 5), (70, 4), (40, 5)]))
  expect not is_fluent(played([(40, 5), (50, 5), (60, 5)]))
}

test "fluent speech has no pause of half a second, or of a second if the noise wavers" {
  expect is_fluent(played([(40, 5), (60, 5), (43, 24)]))
  expect not is_fluent(played([(40, 5), (60, 5), (43, 25)]))
  expect is_fluent(played([(40, 5), (60, 5), (43, 20), (0, 3), (43, 5)]))
  expect is_fluent(played([(40, 5), (60, 5), (45, 49)]))
  expect not is_fluent(played([(40, 5), (60, 5), (45, 50)]))
}
