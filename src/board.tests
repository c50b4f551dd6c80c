import ./parser

const tick = 100ms

type Name = a | b | c
type Delay = Int where 0 <= it <= 4

table News | value: Bool | lifetime: Duration {
  good     | true        | 1h
  brief    | true        | 2 * tick
  bad      | false       | 1h
  withdrew | true        | 0s
}

// One report is sent at each tick, and arrives after its delay.
type Mail = List<(Name, News, Delay)> where 2 <= it.size <= 5

test "no holding period ends sooner than if each report had arrived as it was sent" (mail: Mail) {
  for text in [
    "a held for 1s",
    "any(a, b) held for 1s",
    "any(a, not a, b) held for 1s",
    "any(not a, all(b, c)) held for 1s",
    "at least 2 of (a, b, c) held for 1s",
    "any(a, b held for 200ms) held for 1s",
    "any(any(a, b) held for 200ms, c) held for 1s",
    "all(any(a, b) held for 1s, c held for 2s)",
  ] {
    for world in 0..8 { compare_with_ideal(parser.parse(text), world, mail) }
  }
}

test "an overtaken report can show that a fact changed sooner than it seemed to" {
  mail: Mail = [(:a, :good, 3), (:b, :good, 0), (:a, :good, 0)]
  compare_with_ideal(parser.parse("any(not a, b) held for 1s"), 0, mail)
}

// `world` has a bit for each fact's value, before the mail begins.
fn compare_with_ideal(condition: Condition, world: Int, mail: Mail) {
  var board = Board { now: 0s, up_since: 0s }, tx = Tx.for_test()
  var ideal = Watch.new(copy condition, Map(), 0s)
  var in_transit = List<(Uptime, Name, Notice)>()
  id = board.join(condition)
  for step in 0..35 {
    now = step * tick
    board.set_time(edit tx, now)
    ideal.advance(0s, now)
    letter: (Name, News, Delay)? = if Name.all.get(step) is some(name) {
      (name, if (world >> step) % 2 == 1 { :good } else { :bad }, 0)
    } else {
      mail.get(step - 8)
    }

    if letter is some((name, said, delay)) {
      report = Report { value: said.value, expires: now + said.lifetime }
      ideal.hear(name.name, report, now)
      in_transit.push((now + delay * tick, name, Notice { report, sent: now, is_stamped: true }))
    }

    for (arrives, name, notice) in in_transit {
      if arrives == now { _ = board.report(edit tx, name.name, notice) }
    }

    // Nobody is released while there's unread news.
    if in_transit.any(((arrives, _, _)) => arrives > now) { continue }
    board.mark_heard(edit tx, now)
    is_released = board.status(edit tx, id) is :released
    if is_released or mail.all(((_, _, delay)) => delay == 0) {
      expect is_released == (ideal.met_since() is not none)
    }
  }
}
