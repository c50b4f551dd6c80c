import ./parser

const tick = 100ms

type Name = a | b | c
type Delay = Int where 0 <= it <= 4

table News | value: Bool | lifetime: Duration {
  good     | true        | 1h
  brief    | true        | 2 * tick
  bad      | false       | 1h
  withdrew | true        | 0s
}

// One report is sent at each tick, and arrives after its delay.
type Mail = List<(Name, News, Delay)> where 2 <= it.size <= 5

// The report that's sent at this step, and when it arrives. `world` has a bit for each fact's
// value, before the mail begins.
fn letter_at(step: Int, world: Int, mail: Mail) -> (Uptime, Name, Notice)? {
  letter: (Name, News, Delay)? = if Name.all.get(step) is some(name) {
    (name, if (world >> step) % 2 == 1 { :good } else { :bad }, 0)
  } else {
    mail.get(step - 8)
  }

  (name, said, delay) = try letter
  sent = step * tick
  report = Report { value: said.value, expires: sent + said.lifetime }
  (sent + delay * tick, name, Notice { report, sent, is_stamped: true })
}

test "no holding period ends sooner than if each report had arrived as it was sent" (mail: Mail) {
  for text in [
    "a held for 1s",
    "any(a, b) held for 1s",
    "any(a, not a, b) held for 1s",
    "any(not a, all(b, c)) held for 1s",
    "at least 2 of (a, b, c) held for 1s",
    "any(a, b held for 200ms) held for 1s",
    "any(any(a, b) held for 200ms, c) held for 1s",
    "all(any(a, b) held for 1s, c held for 2s)",
  ] {
    for world in 0..8 { compare_with_ideal(parser.parse(text), world, mail) }
  }
}

test "an overtaken report can show that a fact changed sooner than it seemed to" {
  mail: Mail = [(:a, :good, 3), (:b, :good, 0), (:a, :good, 0)]
  compare_with_ideal(parser.parse("any(not a, b) held for 1s"), 0, mail)
}

fn compare_with_ideal(condition: Condition, world: Int, mail: Mail) {
  var board = Board { now: 0s, up_since: 0s }, tx = Tx.for_test()
  var ideal = Watch.new(copy condition, Map(), 0s)
  var in_transit = List<(Uptime, Name, Notice)>()
  id = board.join(condition)
  for step in 0..35 {
    now = step * tick
    board.set_time(edit tx, now)
    ideal.advance(0s, now)
    if letter_at(step, world, mail) is some((arrives, name, notice)) {
      ideal.hear(name.name, notice.report, now)
      in_transit.push((arrives, name, notice))
    }

    for (arrives, name, notice) in in_transit {
      if arrives == now { _ = board.report(edit tx, name.name, notice) }
    }

    // Nobody is released while there's unread news.
    if in_transit.any(((arrives, _, _)) => arrives > now) { continue }
    board.mark_heard(edit tx, now)
    is_released = board.status(edit tx, id) is :released
    if is_released or mail.all(((_, _, delay)) => delay == 0) {
      expect is_released == (ideal.met_since() is not none)
    }
  }
}

const guards: List<Text> = [
  "a",
  "all(a, not b)",
  "any(a, b)",
  "any(a, not a, b)",
  "any(not a, all(b, c)) held for 200ms",
  "at least 2 of (a, b, c)",
  "any(a held for 200ms, b held for 200ms)",
  "any(any(a, b) held for 200ms, c)",
]

// Returns false if the waiter isn't released.
fn Board.try_guard(edit self, edit tx: Tx, id: WaiterId) -> Bool {
  @mark_heard(edit tx, @now)
  if @status(edit tx, id) is not :released { return false }
  @start_guard(id)
  true
}

test "a guard lapses exactly when a holding period around it restarts" (mail: Mail) {
  for text in guards {
    for world in 0..8 { compare_with_period(parser.parse(text), world, mail) }
  }
}

fn compare_with_period(guard: Condition, world: Int, mail: Mail) {
  var board = Board { now: 0s, up_since: 0s }, tx = Tx.for_test()
  id = board.join(:at_least(1, [copy guard]))
  period = board.join(:held(copy guard, 1h))
  letters = List.filled_by(20, step => letter_at(step, world, mail)).filter_map(letter => letter)
  for step in 0..20 {
    board.set_time(edit tx, step * tick)
    for (arrives, name, notice) in letters {
      if arrives == board.now { _ = board.report(edit tx, name.name, notice) }
    }

    if step == 7 and not board.try_guard(edit tx, id) { return }
    if step < 7 { continue }
    is_unbroken = board.status(edit tx, period) is :waiting(blockers, _)
      and blockers[0].reason is :holding(until)
      and 1h <= until <= 1h + 7 * tick
    expect (board.guard_status(edit tx, id, none) is :holding(_)) == is_unbroken
  }
}

type LastStep = Int where 8 <= it <= 14

test "a guard has held only if it would have, had each report arrived as it was sent" (
  mail: Mail,
  last_step: LastStep,
) {
  for text in guards {
    for world in 0..8 { compare_ending(parser.parse(text), world, mail, last_step) }
  }
}

fn compare_ending(guard: Condition, world: Int, mail: Mail, last_step: Int) {
  var board = Board { now: 0s, up_since: 0s }, tx = Tx.for_test()
  var ideal = Watch.new(copy guard, Map(), 0s), has_held = true
  id = board.join(:at_least(1, [copy guard]))
  letters = List.filled_by(20, step => letter_at(step, world, mail))
  for step, letter in letters {
    board.set_time(edit tx, step * tick)
    for (arrives, name, notice) in letters.filter_map(each => each) {
      if arrives == board.now { _ = board.report(edit tx, name.name, notice) }
    }

    if step == 7 and not board.try_guard(edit tx, id) { return }
    ideal.advance(0s, board.now)
    was_met = ideal.met_since() is not none
    if letter is some((_, name, notice)) { ideal.hear(name.name, notice.report, board.now) }
    if 7 < step <= last_step and not (was_met and ideal.met_since() is not none) {
      has_held = false
    }
  }

  expect board.guard_status(edit tx, id, last_step * tick) is not :held
  board.mark_heard(edit tx, board.now)
  is_held = board.guard_status(edit tx, id, last_step * tick) is :held
  if is_held or mail.all(((_, _, delay)) => delay == 0) { expect is_held == has_held }
}

test "a sweep doesn't hide that a fact changed sooner than it seemed to" {
  var board = Board { now: 0s, up_since: 0s }, tx = Tx.for_test()
  id = board.join(parser.parse("all(any(not a, b))"))
  board.tell(edit tx, "a", false, 0s, 9s)
  expect board.try_guard(edit tx, id)
  for second in 1..=10 {
    board.set_time(edit tx, second * 1s)
    if second == 8 { board.tell(edit tx, "b", true, 8s, 1h) }
  }

  board.sweep(edit tx)
  board.tell(edit tx, "a", true, 10s, 1h)
  expect board.guard_status(edit tx, id, none) is :holding(_)
  board.tell(edit tx, "a", true, 7s, 1h)
  expect board.guard_status(edit tx, id, none) == :lapsed(:late_report)
}

fn Board.tell(edit self, edit tx: Tx, name: Str, value: Bool, sent: Uptime, expires: Uptime) {
  _ = @report(edit tx, name, Notice { report: Report { value, expires }, sent, is_stamped: true })
}
