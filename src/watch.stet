// Follows one waiter's condition through time, and decides whether it's met.
//
// A watch takes a *look* at every moment when something can change: when a report arrives, when one
// expires, and when a holding period ends. So it sees every lapse, however short, and however late
// it's asked.
import ./conditions { Condition }
import ./facts { Report, Uptime }

// How a condition stands. `since` is when it last became true, or none if it isn't true. `parts`
// has the same for each of the condition's parts.
data Progress { since: Uptime?, parts: List<Progress> }

// Returns how a condition stands now, given how it stood at the last look, if there was one.
fn progress_of(
  condition: Condition,
  before: read Progress?,
  reports: Map<Text, Report>,
  now: Uptime,
) -> Progress {
  var parts = List<Progress>()
  is_true = match condition {
    :fact(name, wanted) =>
      reports.get(name) is some(report) and report.is_current(now) and report.value == wanted
    :at_least(count, conditions) => {
      for index, part in conditions {
        parts.push(progress_of(part, before?.parts[index], reports, now))
      }

      parts.count(part => part.since is not none) >= count
    }
    :held(part, period) => {
      parts.push(progress_of(part, before?.parts[0], reports, now))
      parts[0].since is some(since) and now - since >= period
    }
  }

  Progress { since: if is_true { before?.since else now } else { none }, parts }
}

// When the first of the holding periods that are under way will end.
fn next_hold_end(condition: Condition, progress: Progress) -> Uptime? {
  match condition {
    :fact(_, _) => none
    :at_least(_, parts) => {
      var first: Uptime? = none
      for index, part in parts {
        first = earlier(first, next_hold_end(part, progress.parts[index]))
      }

      first
    }
    :held(part, period) => {
      inner = next_hold_end(part, progress.parts[0])
      if progress.since is none and progress.parts[0].since is some(since) {
        earlier(inner, since + period)
      } else {
        inner
      }
    }
  }
}

fn earlier(first: Uptime?, second: Uptime?) -> Uptime? {
  min(first else return second, second else return first)
}

// The board copies a watch to change it, so the large parts that it can share are frozen.
pub type Watch {
  condition: Frozen<Condition>,
  reports: Map<Text, Report>,
  progress: Frozen<Progress>,
  pub readonly now: Uptime,  // the time of the latest look
}

// Starts to watch, with every holding period at zero. `reports` has what's known of the facts.
pub fn Watch.new(take condition: Condition, take reports: Map<Text, Report>, now: Uptime) -> Watch {
  progress = Frozen.of(progress_of(condition, none, reports, now))
  Watch { condition: Frozen.of(condition), reports, progress, now }
}

pub fn Watch.is_met(self) -> Bool { @progress.since is not none }

// Takes in a report that arrives at the time of the latest look.
pub fn Watch.hear(edit self, name: Str, report: Report) {
  @reports[name] = report
  @look(@now)
}

// Lets time pass in which no report arrived. If the daemon has been down since the latest look, and
// came back at `up_since`, every holding period starts again from then.
pub fn Watch.advance(edit self, up_since: Uptime, until: Uptime) {
  require until >= @now, until >= up_since

  if @now < up_since { @restart(up_since) }
  while @now < until { @look(min(@next_change() else until, until)) }
}

// The next time that anything changes, unless a report arrives first.
pub fn Watch.next_change(self) -> Uptime? {
  var first = next_hold_end(@condition, @progress)
  for _, report in @reports {
    if report.is_current(@now) { first = earlier(first, report.expires) }
  }

  first
}

fn Watch.restart(edit self, now: Uptime) {
  @progress = Frozen.of(progress_of(@condition, none, @reports, now))
  @now = now
}

fn Watch.look(edit self, now: Uptime) {
  @progress = Frozen.of(progress_of(@condition, @progress.value, @reports, now))
  @now = now
}

// A fact that is in a waiter's way.
pub data Blocker { name: Text, reason: Reason }

pub type Reason =
  | unknown                 // It has expired, or was never reported.
  | reported(Bool)          // It has this value, and the condition wants the other.
  | holding(until: Uptime)  // It's as it should be, but a holding period isn't over.

// The facts that are in the way, in the order that the condition names them. A part that's already
// true contributes none, so the rest of a satisfied `any` or `at least` is left out.
pub fn Watch.blockers(self) -> List<Blocker> { Set.of(@blockers_in(@condition, @progress)).keys() }

fn Watch.blockers_in(self, condition: Condition, progress: Progress) -> List<Blocker> {
  if progress.since is not none { return [] }
  match condition {
    :fact(name, _) => {
      if @reports.get(name) is some(report) and report.is_current(@now) {
        [Blocker { name, reason: :reported(report.value) }]
      } else {
        [Blocker { name, reason: :unknown }]
      }
    }
    :at_least(_, parts) => {
      var blockers = List<Blocker>()
      for index, part in parts { blockers += @blockers_in(part, progress.parts[index]) }
      blockers
    }
    :held(part, period) => {
      inner = progress.parts[0]
      since = inner.since else return @blockers_in(part, inner)
      supporters(part, inner).map(name => Blocker { name, reason: :holding(since + period) })
    }
  }
}

// The facts that make a condition true, or none at all if it isn't.
fn supporters(condition: Condition, progress: Progress) -> List<Text> {
  if progress.since is none { return [] }
  match condition {
    :fact(name, _) => [name]
    :at_least(_, parts) => {
      var names = List<Text>()
      for index, part in parts { names += supporters(part, progress.parts[index]) }
      names
    }
    :held(part, _) => supporters(part, progress.parts[0])
  }
}
