import ./parser

const tick = 100ms

table Name | full: Str | prefix: Str {
  a        | "s/a"     | "s/"
  b        | "s/b"     | "s/"
  c        | "c"       | "c/"
}

type Delay = Int where 0 <= it <= 4

table News | value: Bool | lifetime: Duration {
  good     | true        | 1h
  brief    | true        | 2 * tick
  bad      | false       | 1h
  withdrew | true        | 0s
  rework   | true        | 0s  // This withdraws the fact's whole prefix, which c itself isn't under.
}

fn new_board() -> Board { Board { now: 0s, last_ran: 0s, up_since: 0s } }

// Lets time pass, with nothing waiting in the sockets.
fn Board.run_until(edit self, edit tx: Tx, clock: Uptime) {
  @set_time(edit tx, clock)
  @mark_caught_up(edit tx, clock)
}

data Letter { arrives: Uptime, name: Name, said: News, notice: Notice }

fn Board.receive(edit self, edit tx: Tx, letter: Letter) {
  if letter.arrives != @now { return }
  _ = if letter.said is :rework {
    @withdraw(edit tx, letter.name.prefix, letter.notice.sent)
  } else {
    @report(edit tx, letter.name.full, letter.notice)
  }
}

// The ideal watch takes a withdrawal as a report of 0s for each fact.
fn Letter.tell(self, edit ideal: Watch) {
  for name in Name.all {
    is_meant = if @said is :rework { name.full.starts_with(@name.prefix) } else { name == @name }
    if is_meant { ideal.hear(name.full, @notice.report, @notice.sent) }
  }
}

// One report is sent at each tick, and arrives after its delay.
type Mail = List<(Name, News, Delay)> where 2 <= it.size <= 5

// The report that's sent at this step, and when it arrives. `world` has a bit for each fact's
// value, before the mail begins.
fn letter_at(step: Int, world: Int, mail: Mail) -> Letter? {
  letter: (Name, News, Delay)? = if Name.all.get(step) is some(name) {
    (name, if (world >> step) % 2 == 1 { :good } else { :bad }, 0)
  } else {
    mail.get(step - 8)
  }

  (name, said, delay) = try letter
  sent = step * tick
  report = Report { value: said.value, expires: sent + said.lifetime }
  Letter { arrives: sent + delay * tick, name, said, notice: Notice { report, sent } }
}

test "no holding period ends sooner than if each report had arrived as it was sent" (mail: Mail) {
  for text in [
    "s/a held for 1s",
    "any(s/a, s/b) held for 1s",
    "any(s/a, not s/a, s/b) held for 1s",
    "any(not s/a, all(s/b, c)) held for 1s",
    "at least 2 of (s/a, s/b, c) held for 1s",
    "any(s/a, s/b held for 200ms) held for 1s",
    "any(any(s/a, s/b) held for 200ms, c) held for 1s",
    "all(any(s/a, s/b) held for 1s, c held for 2s)",
  ] {
    for world in 0..8 { compare_with_ideal(parser.parse(text), world, mail) }
  }
}

test "an overtaken report can show that a fact changed sooner than it seemed to" {
  mail: Mail = [(:a, :good, 3), (:b, :good, 0), (:a, :good, 0)]
  compare_with_ideal(parser.parse("any(not s/a, s/b) held for 1s"), 0, mail)
}

fn compare_with_ideal(condition: Condition, world: Int, mail: Mail) {
  var board = new_board(), tx = Tx.for_test()
  var ideal = Watch.new(copy condition, Map(), 0s)
  var in_transit = List<Letter>()
  id = board.join(condition)
  for step in 0..35 {
    now = step * tick
    board.run_until(edit tx, now)
    ideal.advance(0s, now)
    if letter_at(step, world, mail) is some(letter) {
      letter.tell(edit ideal)
      in_transit.push(letter)
    }

    for letter in in_transit { board.receive(edit tx, letter) }

    // Nobody is released while there's unread news.
    if in_transit.any(letter => letter.arrives > now) { continue }
    board.mark_heard(edit tx, now)
    is_released = board.status(edit tx, id) is :released
    if is_released or mail.all(((_, _, delay)) => delay == 0) {
      expect is_released == (ideal.met_since() is not none)
    }
  }
}

const guards: List<Text> = [
  "s/a",
  "all(s/a, not s/b)",
  "any(s/a, s/b)",
  "any(s/a, not s/a, s/b)",
  "any(not s/a, all(s/b, c)) held for 200ms",
  "at least 2 of (s/a, s/b, c)",
  "any(s/a held for 200ms, s/b held for 200ms)",
  "any(any(s/a, s/b) held for 200ms, c)",
]

// Returns false if the waiter isn't released.
fn Board.try_guard(edit self, edit tx: Tx, id: WaiterId) -> Bool {
  @mark_heard(edit tx, @now)
  if @status(edit tx, id) is not :released { return false }
  @start_guard(id)
  true
}

test "a guard lapses exactly when a holding period around it restarts" (mail: Mail) {
  for text in guards {
    for world in 0..8 { compare_with_period(parser.parse(text), world, mail) }
  }
}

fn compare_with_period(guard: Condition, world: Int, mail: Mail) {
  var board = new_board(), tx = Tx.for_test()
  id = board.join(:at_least(1, [copy guard]))
  period = board.join(:held(copy guard, 1h))
  letters = List.filled_by(20, step => letter_at(step, world, mail)).filter_map(letter => letter)
  for step in 0..20 {
    board.run_until(edit tx, step * tick)
    for letter in letters { board.receive(edit tx, letter) }

    if step == 7 and not board.try_guard(edit tx, id) { return }
    if step < 7 { continue }
    is_unbroken = board.status(edit tx, period) is :waiting(blockers, _)
      and blockers[0].reason is :holding(until)
      and 1h <= until <= 1h + 7 * tick
    expect (board.guard_status(edit tx, id, none) is :holding(_)) == is_unbroken
  }
}

type LastStep = Int where 8 <= it <= 14

test "a guard has held only if it would have, had each report arrived as it was sent" (
  mail: Mail,
  last_step: LastStep,
) {
  for text in guards {
    for world in 0..8 { compare_ending(parser.parse(text), world, mail, last_step) }
  }
}

fn compare_ending(guard: Condition, world: Int, mail: Mail, last_step: Int) {
  var board = new_board(), tx = Tx.for_test()
  var ideal = Watch.new(copy guard, Map(), 0s), has_held = true
  id = board.join(:at_least(1, [copy guard]))
  letters = List.filled_by(20, step => letter_at(step, world, mail))
  for step, sent_now in letters {
    board.run_until(edit tx, step * tick)
    for letter in letters.filter_map(each => each) { board.receive(edit tx, letter) }

    if step == 7 and not board.try_guard(edit tx, id) { return }
    ideal.advance(0s, board.now)
    was_met = ideal.met_since() is not none
    if sent_now is some(letter) { letter.tell(edit ideal) }
    if 7 < step <= last_step and not (was_met and ideal.met_since() is not none) {
      has_held = false
    }
  }

  expect board.guard_status(edit tx, id, last_step * tick) is not :held
  board.mark_heard(edit tx, board.now)
  is_held = board.guard_status(edit tx, id, last_step * tick) is :held
  if is_held or mail.all(((_, _, delay)) => delay == 0) { expect is_held == has_held }
}

test "a sweep doesn't hide that a fact changed sooner than it seemed to" {
  var board = new_board(), tx = Tx.for_test()
  id = board.join(parser.parse("all(any(not a, b))"))
  board.tell(edit tx, "a", false, 0s, 9s)
  expect board.try_guard(edit tx, id)
  for second in 1..=10 {
    board.run_until(edit tx, second * 1s)
    if second == 8 { board.tell(edit tx, "b", true, 8s, 1h) }
  }

  expect board.sweep(edit tx)
  board.tell(edit tx, "a", true, 10s, 1h)
  expect board.guard_status(edit tx, id, none) is :holding(_)
  board.tell(edit tx, "a", true, 7s, 1h)
  expect board.guard_status(edit tx, id, none) == :lapsed(:late_report)
}

fn Board.tell(edit self, edit tx: Tx, name: Str, value: Bool, sent: Uptime, expires: Uptime) {
  _ = @report(edit tx, name, Notice { report: Report { value, expires }, sent })
}

fn Board.known(self) -> List<Text> {
  @notices.keys_where((_, notice) => notice.report.is_current(@now)).sorted()
}

// Returns a board at 10 s, on which these facts are true and waiter 0 has guarded this since 0 s.
fn guarding(guard: Str, names: [Str]) -> Board {
  var board = new_board(), tx = Tx.for_test()
  for name in names { board.tell(edit tx, name, true, 0s, 1h) }
  id = board.join(parser.parse("all({guard})"))
  expect board.try_guard(edit tx, id)
  for second in 1..=10 { board.run_until(edit tx, second * 1s) }
  board
}

fn Board.lapse_line(edit self) -> Text {
  var tx = Tx.for_test()
  if @guard_status(edit tx, 0, none) is :lapsed(lapse) {
    protocol.lapse_reply(lapse).line()
  } else {
    ""
  }
}

test "a withdrawal takes the facts under its prefix together, and counts those that were known" {
  var board = guarding("all(s/a, s/b, s)", ["s/a", "s/b", "s/", "s", "s0/a", "r/s/a"])
  var tx = Tx.for_test()
  board.tell(edit tx, "s/c/d", false, 9s, 1h)
  board.tell(edit tx, "s/expired", true, 9s, 10s)
  expect board.withdraw(edit tx, "s/", 10s).kind == :withdrawal(4)
  expect board.withdraw(edit tx, "s/", 10s).kind == :withdrawal(0)
  expect board.known() == ["r/s/a", "s", "s0/a"]
  expect board.lapse_line() == "lapsed s/a=unknown s/b=unknown\n"
}

test "a withdrawal spares what's surely newer, unless it's over 5 s old" {
  (sent, count, reason) = each(
    (5s - 1us, 2, "s/a=unknown s/b=unknown"),
    (5s, 0, "late report"),
    (9s, 2, "s/a=unknown s/b=unknown"),  // This may have been rounded down.
    (9001ms, 0, "late report"),
    (9002ms, 2, "s/a=unknown s/b=unknown"),
  )
  var board = guarding("any(s/a, s/b)", ["s/a", "s/b"]), tx = Tx.for_test()
  for name in ["s/a", "s/b"] { board.tell(edit tx, name, true, 9002ms, 1h) }
  receipt = board.withdraw(edit tx, "s/", sent)
  expect receipt.kind == :withdrawal(count) and (receipt.fate is :accepted) == (sent >= 5s)
  expect board.known().size == 2 - count and board.lapse_line() == "lapsed {reason}\n"
}

test "a withdrawal shows a gap if it was sent before another fact took over" {
  (sent, line) = each((8s, "lapsed late report\n"), (9s, ""))
  var board = guarding("any(all(s/a, s/b), c)", ["s/a", "s/b"]), tx = Tx.for_test()
  board.tell(edit tx, "c", true, 9s, 1h)
  _ = board.withdraw(edit tx, "s/", sent)
  expect board.lapse_line() == line
}

const tree: List<Text> = ["s/", "s/r/", "s0/", "s", "s/a", "s/r/a", "s0/a", "r/s/a"]

type Branch = Int where 0 <= it < 3
type Leaf = Int where 0 <= it < 8
type Deed = report(Leaf, Bool) | withdraw(Branch)
type Deeds = List<(Deed, Delay)> where it.size <= 12

test "reports and withdrawals leave what they would have, had each arrived as it was sent" (
  deeds: Deeds,
) {
  var board = new_board(), tx = Tx.for_test()
  for second in 0..20 {
    board.run_until(edit tx, second * 1s)
    expect board.sweep(edit tx)
    for step, (deed, delay) in deeds {
      if step + delay != second { continue }
      match deed {
        :report(leaf, value) => board.tell(edit tx, tree[leaf], value, step * 1s, 1h)
        :withdraw(branch) => {
          known_before = board.known().size
          receipt = board.withdraw(edit tx, tree[branch], step * 1s)
          expect receipt.kind == :withdrawal(known_before - board.known().size)
        }
      }
    }
  }

  var ideal = Map<Text, Bool>()
  for (deed, _) in deeds {
    match deed {
      :report(leaf, value) => ideal[tree[leaf]] = value
      :withdraw(branch) => ideal.retain((name, _) => not name.starts_with(tree[branch]))
    }
  }

  expect board.known() == ideal.keys().sorted() and board.withdrawn.is_empty()
  for name, value in ideal { expect board.report_of(name)?.value == value }
}

test "what a large withdrawal leaves is swept in several changes" {
  var board = new_board(), tx = Tx.for_test()
  for number in 0..=max_drops_per_change { board.tell(edit tx, "s/{number}", true, 0s, 1h) }
  _ = board.withdraw(edit tx, "s/", 0s)
  board.run_until(edit tx, 6s)
  expect not board.sweep(edit tx) and board.notices.size() == 1
  expect board.sweep(edit tx) and board.notices.is_empty()
}

test "a board that has fallen behind releases nobody on a fact that may have expired" {
  var board = new_board(), tx = Tx.for_test()
  board.tell(edit tx, "a", true, 0s, 50ms)
  board.tell(edit tx, "b", true, 0s, 1h)
  (doubtful, safe) = (board.join(parser.parse("a")), board.join(parser.parse("any(a, b)")))
  board.mark_heard(edit tx, 0s)
  board.set_time(edit tx, 50ms)
  expect board.now == 0s
  expect board.status(edit tx, doubtful) is :unconfirmed(_)
    and board.status(edit tx, safe) is :released
}
