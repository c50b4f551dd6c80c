fn clocks(date: Duration, uptime: Uptime) -> Clocks {
  Clocks { date: Moment.epoch() + date, uptime }
}

// How long is left of a report that had an hour when it was saved, at 100h by the date and 10h
// after the machine started.
fn left_at(date: Duration, uptime: Uptime) -> Duration {
  saved = SavedReport { value: true, time_left: 1h, saved: clocks(100h, 10h) }
  saved.restored(clocks(date, uptime)).expires - uptime
}

test "a report ages while the daemon is down" {
  expect left_at(100h + 20m, 10h + 20m) == 40m
  expect left_at(101h, 11h) == 0s
}

test "a report ages while the machine is off" {
  expect left_at(100h + 20m, 1m) == 40m
  expect left_at(200h, each(1m, 10h)) < 0s
}

test "a date that was set back gives a report no more time" {
  expect left_at(100h + 1m, 10h + 20m) == 40m
  expect left_at(100h + 1m, 20m) == 40m
  expect left_at(99h, each(1m, 10h)) == 0s
}
