const all_open = Openings { watch: true, babysit: true, teach: true }
const all_covered = Openings { watch: false, babysit: false, teach: false }
const sentry = Temper { watching: 5, sitting: 1, teaching: 2 }
const nanny = Temper { watching: 3, sitting: 5, teaching: 4 }
const idler = Temper { watching: 1, sitting: 1, teaching: 1 }

test "on the same belly, different tempers choose different jobs" {
  expect choose(800, sentry, :dig, all_open) == :watch
  expect choose(800, nanny, :dig, all_open) == :babysit
  expect choose(800, idler, :dig, all_open) == :dig
}

test "an adult whose favorite job is taken falls back on the next" {
  expect choose(800, nanny, :dig, Openings { ..all_open, babysit: false }) == :teach
  expect choose(800, nanny, :dig, Openings { ..all_covered, watch: true }) == :watch
  expect choose(800, nanny, :dig, all_covered) == :dig
}

test "among jobs that are liked as well, the watch comes first, then the nursery, then teaching" (
  liking: Keenness,
) {
  even = Temper { watching: liking, sitting: liking, teaching: liking }
  expect choose(920, even, :dig, all_open) == :watch
  expect choose(920, even, :dig, Openings { ..all_open, babysit: false }) == :watch
  expect choose(920, even, :dig, Openings { ..all_open, teach: false }) == :watch
  expect choose(920, even, :dig, Openings { ..all_open, watch: false }) == :babysit
  expect choose(920, even, :dig, Openings { ..all_covered, teach: true }) == :teach
}

test "a helper stays at its post when one that it likes better comes free" {
  expect choose(800, nanny, :watch, all_open) == :watch
  expect choose(800, nanny, :teach, all_open) == :teach
}

test "a keen lookout steps up at 60% and stays until it's hungry" {
  expect choose(599, sentry, :dig, all_open) == :dig
  expect choose(600, sentry, :dig, all_open) == :watch
  expect choose(400, sentry, :watch, all_open) == :watch
  expect choose(399, sentry, :watch, all_open) == :dig
}

test "an idler steps up only when it's nearly bursting, and soon gives up" {
  expect choose(919, idler, :dig, all_open) == :dig
  expect choose(920, idler, :dig, all_open) == :watch
  expect choose(720, idler, :watch, all_open) == :watch
  expect choose(719, idler, :watch, all_open) == :dig
}

test "a stuffed adult with nothing to do sunbathes for a while" {
  expect choose(950, sentry, :dig, all_covered) == :rest
  expect choose(850, sentry, :rest, all_covered) == :rest
  expect choose(849, sentry, :rest, all_covered) == :dig
  expect choose(900, sentry, :rest, all_open) == :watch
}
