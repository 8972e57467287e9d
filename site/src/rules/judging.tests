test "each limit belongs to the softer arrival" {
  expect judge(Contact { speed: 35, angle: 35 }) == :gentle
  expect judge(Contact { speed: 36, angle: 35 }) == :firm
  expect judge(Contact { speed: 35, angle: 36 }) == :firm
  expect judge(Contact { speed: 70, angle: 60 }) == :firm
  expect judge(Contact { speed: 71, angle: 0 }) == :crash
}

test "beak first is a crash, however slowly she comes" {
  expect judge(Contact { speed: 0, angle: 90 }) == :crash
}
