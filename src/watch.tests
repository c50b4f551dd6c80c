import ./parser

fn watching(text: Str) -> Watch {
  Watch.new(parser.parse(text) catch e { panic("{e.reason}") }, Map(), 0s)
}

fn Watch.report(edit self, at: Uptime, name: Str, value: Bool, lifetime: Duration) {
  @advance(0s, at)
  @hear(name, Report { value, expires: at + lifetime }, at)
}

fn Watch.is_met(self) -> Bool { @met_since() is not none }

fn Watch.is_met_at(edit self, at: Uptime) -> Bool {
  @advance(0s, at)
  @is_met()
}

test "facts that were true at different times don't add up" {
  var watch = watching("all(a, b)")
  watch.report(0s, "a", true, 10s)
  watch.report(10s, "b", true, 10s)
  expect not watch.is_met()
  watch.report(19s, "a", true, 10s)
  expect watch.is_met()
}

test "an expired fact is unknown, even under `not`" {
  var watch = watching(each("not a", "any(a, not a)", "not all(a, b)", "not a held for 0s"))
  expect not watch.is_met()
  watch.report(0s, "a", false, 10s)
  expect watch.is_met()
  watch.report(1s, "a", each(true, false), 10s)
  expect not watch.is_met_at(11s)
}

test "a renewal in time keeps the holding period going" {
  var watch = watching("a held for 15s")
  watch.report(0s, "a", true, 10s)
  watch.report(10s - 1us, "a", true, 10s)
  expect watch.next_change() == 15s
  expect not watch.is_met_at(15s - 1us) and watch.is_met_at(15s)
}

test "a lapse restarts the holding period, even one that takes no time" {
  var watch = watching("a held for 15s")
  watch.report(0s, "a", true, each(10s, 9s))
  watch.report(10s, "a", true, 1h)
  expect not watch.is_met_at(25s - 1us) and watch.is_met_at(25s)

  watch.report(30s, "a", false, 1h)
  watch.report(30s, "a", true, 1h)
  expect not watch.is_met_at(45s - 1us) and watch.is_met_at(45s)
}

test "downtime restarts every holding period, even one that was over" {
  var watch = watching("all(a held for 5s, b)")
  watch.report(0s, "a", true, 1h)
  watch.advance(0s, each(4s, 6s))
  watch.advance(20s, 21s)
  watch.report(21s, "b", true, 1h)
  expect not watch.is_met_at(25s - 1us) and watch.is_met_at(25s)
}

test "one part can take over from another, but not after a gap" {
  gap = each(0us, 1us)
  var watch = watching("any(a, b held for 10s) held for 20s")
  watch.report(0s, "a", true, 10s - gap)
  watch.report(0s, "b", true, 1h)
  expect watch.is_met_at(20s) == (gap == 0us)
}

test "a period or a lifetime can be thousands of years long" {
  var watch = watching("a held for 36500y")
  watch.report(24h * 365 * 100, "a", true, forever)
  expect not watch.is_met_at(24h * 365 * 30_000)
}

fn blocker(name: Str, reason: Reason) -> Blocker { Blocker { name, reason } }

test "only the facts that matter are in the way" {
  var watch = watching("all(at least 2 of (a, b, c), not d, any(a, b))")
  watch.report(0s, "b", true, 10s)
  watch.report(0s, "c", false, 1h)
  watch.report(0s, "d", true, 1h)
  fault = blocker("d", :reported(true))
  expect watch.blockers() == [blocker("a", :unknown), blocker("c", :reported(false)), fault]
  watch.report(0s, "a", true, 5s)
  expect watch.blockers() == [fault]
  watch.advance(0s, 10s)
  expect watch.blockers()
    == [blocker("a", :unknown), blocker("b", :unknown), blocker("c", :reported(false)), fault]
}

test "a fact that only has to last is in the way until its holding period ends" {
  var watch = watching("all(any(a, b), c) held for 10s")
  watch.report(1s, "b", true, 1h)
  expect watch.blockers() == [blocker("c", :unknown)]
  watch.report(2s, "c", true, 1h)
  expect watch.blockers() == [blocker("b", :holding(12s)), blocker("c", :holding(12s))]
  watch.advance(0s, 12s)
  expect watch.blockers().is_empty()
}

// Begins to guard at 10 s, when each fact has been true since 0 s, with its own lifetime.
fn guarding(text: Str, lifetimes: [(Str, Duration)]) -> Watch {
  var watch = watching("all(go, {text})")
  watch.report(0s, "go", true, 11s)
  for (name, lifetime) in lifetimes { watch.report(0s, name, true, lifetime) }
  watch.advance(0s, 10s)
  watch.guard_last_part()
}

test "a guard keeps its holding periods, and outlasts the rest of what was waited for" {
  var watch = guarding("any(a, b) held for 10s", [("a", 15s)])
  watch.report(15s - 1us, "a", true, 10s)
  watch.report(20s, "b", true, 1h)
  watch.advance(0s, 1m)
  expect watch.guard == :holding
}

test "a guard remembers what was in the way at its first lapse" {
  var watch = guarding("all(a, b)", [("a", 1h), ("b", 1h)])
  watch.report(10s, "a", false, 1h)
  watch.report(10s, "a", true, 1h)
  watch.report(12s, "b", false, 1h)
  expect watch.guard == :lapsed(:blocked([blocker("a", :reported(false))], 10s), 10s)
}

test "a guard sees a gap that opened and closed while nobody asked" {
  var watch = guarding("any(a, b held for 20s)", [("a", 19s), ("b", 1h)])
  expect watch.is_met_at(1m)
  blockers = [blocker("a", :unknown), blocker("b", :holding(20s))]
  expect watch.guard == :lapsed(:blocked(copy blockers[..], 19s), 19s)
}

test "older news and downtime each show that a lapse may have begun sooner" {
  var watch = guarding("a", [("a", 20s)])
  watch.advance(0s, 21s)
  expect watch.guard.has_lapsed_by(20s) and not watch.guard.has_lapsed_by(20s - 1us)
  watch.allow_for(LateNews { name: "a", sent: 18s })
  expect watch.guard.has_lapsed_by(18s) and not watch.guard.has_lapsed_by(17s)
  watch.advance(30s, 30s)
  expect watch.guard.has_lapsed_by(10s)
}

test "downtime is a lapse, even for a guard with no holding period" {
  var watch = guarding("a", [("a", 1h)])
  watch.advance(20s, 20s)
  expect watch.guard == :lapsed(:daemon_down, none)
}

// The model is written from the spec's words. It has a real `not`, with three truth values, and
// keeps what was known at every second and after every report.

type Name = a | b | c
type Seconds = Int where 0 <= it <= 5

type Formula =
  | fact(Name)
  | negation(Formula)
  | all_of(Formula, Formula)
  | any_of(Formula, Formula)
  | two_of(Formula, Formula, Formula)
  | held(Formula, Seconds)

type Step = report(Name, Bool, Seconds) | affirm(Name, Seconds) | pass(Seconds) | outage(Seconds)
type Truth = yes | no | unknown
data Snapshot { second: Int, known: Map<Name, Bool> }

fn Formula.source(self) -> Text {
  match self {
    :fact(name) => name.name
    :negation(inner) => "not ({inner.source()})"
    :all_of(x, y) => "all({x.source()}, {y.source()})"
    :any_of(x, y) => "any({x.source()}, {y.source()})"
    :two_of(x, y, z) => "at least 2 of ({x.source()}, {y.source()}, {z.source()})"
    :held(inner, seconds) => "({inner.source()}) held for {seconds}s"
  }
}

fn vote(needed: Int, votes: [Truth]) -> Truth {
  if votes.count(each => each is :yes) >= needed { return :yes }
  if votes.count(each => each is not :no) < needed { :no } else { :unknown }
}

fn Formula.truth(self, past: [Snapshot]) -> Truth {
  latest = past[past.size - 1]
  match self {
    :fact(name) => if (latest.known.get(name) else return :unknown) { :yes } else { :no }
    :negation(inner) => match inner.truth(past) {
      :yes => :no
      :no => :yes
      :unknown => :unknown
    }
    :all_of(x, y) => vote(2, [x.truth(past), y.truth(past)])
    :any_of(x, y) => vote(1, [x.truth(past), y.truth(past)])
    :two_of(x, y, z) => vote(2, [x.truth(past), y.truth(past), z.truth(past)])
    :held(inner, seconds) => {
      for first in reverse 0..past.size {
        if inner.truth(past[..first + 1]) is not :yes { break }
        if latest.second - past[first].second >= seconds { return :yes }
      }

      :unknown
    }
  }
}

type Model { second: Int = 0, said: Map<Name, (Bool, Int)> = Map(), past: List<Snapshot> = [] }

fn Model.take_snapshot(edit self) {
  var known = Map<Name, Bool>()
  for name, (value, expires) in @said {
    if @second < expires { known[name] = value }
  }

  @past.push(Snapshot { second: @second, known })
}

fn Model.report(edit self, edit watch: Watch, name: Name, value: Bool, lifetime: Seconds) {
  @said[name] = (value, @second + lifetime)
  @take_snapshot()
  watch.report(@second * 1s, name.name, value, lifetime * 1s)
}

test "a watch agrees with a model that remembers every second" (
  formula: Formula,
  steps: List<Step>,
) {
  condition = parser.parse(formula.source()) catch e {
    expect e.reason.contains("can't be negated") or e.reason.contains("same condition twice")
    return
  }

  var watch = Watch.new(condition, Map(), 0s), model = Model {}
  model.take_snapshot()
  for step in steps {
    match step {
      :report(name, value, lifetime) => model.report(edit watch, name, value, lifetime)
      :affirm(name, extra) => model.report(edit watch, name, true, max(extra, 3))
      :outage(extra) => {
        model.second += 1 + extra
        model.past.clear()
        model.take_snapshot()
        watch.advance(model.second * 1s, model.second * 1s)
      }
      :pass(seconds) => {
        was_met = watch.is_met()
        next_change = watch.next_change()
        for _ in 0..seconds {
          model.second += 1
          model.take_snapshot()

          // A waiter that sleeps until the next change misses nothing.
          if model.second * 1s < next_change {
            expect (formula.truth(model.past) is :yes) == was_met
          }
        }

        watch.advance(0s, model.second * 1s)
      }
    }

    expect watch.is_met() == (formula.truth(model.past) is :yes)
    expect watch.blockers().is_empty() == watch.is_met()
    for Blocker { name, reason } in watch.blockers() {
      known =
        model.past[model.past.size - 1].known.get(Name.from_name(name) else panic("no such fact"))
      match reason {
        :unknown => expect known is none
        :reported(value) => expect known == value
        :holding(until) => expect known is not none and until > model.second * 1s
      }
    }
  }
}

// A fact is in the way if it isn't as the condition wants, and putting it right could be the last
// thing that's needed. This finds those by trying every set of facts to put right.
test "a fact is listed exactly if putting it right could make the difference" {
  text = each(
    "all(a, any(b, c), not d)",
    "any(a, all(b, c), not d)",
    "at least 3 of (a, b, c, not d)",
    "at least 2 of (a, all(b, c), not d)",
    "at least 2 of (a, b, any(c, not d))",
    "not all(any(not a, not b), any(not c, d))",
    "any(all(a, b) held for 0s, all(c, not d)) held for 0s",
  )
  names = ["a", "b", "c", "d"]
  for world in 0..81 {
    var watch = watching(text)
    for index, name in names {
      truth = Truth.all[world / 3.pow(index) % 3]
      if truth is not :unknown { watch.report(0s, name, truth is :yes, 1h) }
    }

    is_met_with = List.filled_by(16, fixes => {
      var fixed = copy watch
      for index, name in names {
        if (fixes >> index) % 2 == 1 { fixed.report(0s, name, name != "d", 1h) }
      }

      fixed.is_met()
    })

    var decisive = List<Text>()
    for index, name in names {
      for fixes in 0..16 {
        if is_met_with[fixes | (1 << index)] and not is_met_with[fixes] {
          decisive.push_unique(name)
        }
      }
    }

    expect watch.blockers().map(listed => listed.name) == decisive
  }
}
