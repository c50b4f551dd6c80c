// What a condition means, in the spec's words. None of this runs. watch.stet is proved against it.
import ./conditions { Condition }
import ./facts { Report, Uptime }

// The latest report of each fact, as it stood at one moment.
pub spec data Look { at: Uptime, reports: Map<Text, Report> }

// Whether a fact had been reported with this value, and hadn't expired.
pub spec fn is_known(look: Look, name: Text, value: Bool) -> Bool {
  look.reports.get(name) is some(report) and report.value == value and look.at < report.expires
}

// Whether a condition is true at the last of these looks. Nothing before the first one counts.
pub spec fn is_true(condition: Condition, looks: [Look]) -> Bool {
  latest = looks.last() else return false
  match condition {
    :fact(name, wanted) => is_known(latest, name, wanted)
    :at_least(count, parts) => parts.count(part => is_true(part, looks)) >= count
    :held(part, period) => any first in 0..looks.size {
      latest.at - looks[first].at >= period
        and every index in first..looks.size { is_true(part, looks[..index + 1]) }
    }
  }
}

pub spec fn is_in_order(looks: [Look]) -> Bool {
  every later in 0..looks.size {
    every earlier in 0..later { looks[earlier].at <= looks[later].at }
  }
}

// No report expired unseen, between one look and the next.
pub spec fn misses_no_expiry(looks: [Look]) -> Bool {
  every index in 1..looks.size {
    every _, report in looks[index - 1].reports {
      not (looks[index - 1].at < report.expires < looks[index].at)
    }
  }
}

// The first look of the unbroken run, up to the last look, in which a condition has been true. It's
// `looks.size` if the condition isn't true now.
pub spec fn run_start(condition: Condition, looks: [Look]) -> Int {
  claim 0 <= result <= looks.size
  claim (result < looks.size) == is_true(condition, looks)
  claim every index in result..looks.size { is_true(condition, looks[..index + 1]) }
  claim result == 0 or not is_true(condition, looks[..result])

  if is_true(condition, looks) { run_start(condition, looks[..looks.size - 1]) } else { looks.size }
}

pub spec fn true_since(condition: Condition, looks: [Look]) -> Uptime? {
  if is_true(condition, looks) { looks[run_start(condition, looks)].at } else { none }
}

// To judge a holding period, it's enough to know when its part last became true.
pub proof fn holding_needs_one_time(part: Condition, period: Duration, looks: [Look]) {
  require is_in_order(looks), looks.size > 0
  claim is_true(:held(part, period), looks)
    == (true_since(part, looks) is some(since) and looks[looks.size - 1].at - since >= period)
}

// No holding period in the condition ends after the last look and by `until`.
pub spec fn no_hold_ends(condition: Condition, looks: [Look], until: Uptime) -> Bool {
  match condition {
    :fact(_, _) => true
    :at_least(_, parts) => every part in parts { no_hold_ends(part, looks, until) }
    :held(part, period) => no_hold_ends(part, looks, until)
      and (is_true(condition, looks)
        or not (true_since(part, looks) is some(since) and until - since >= period))
  }
}

// While no report arrives or expires and no holding period ends, another look would show nothing
// new. So what's true at every look is true at every moment between them.
pub proof fn nothing_changes(condition: Condition, looks: [Look], next: Look) {
  require looks.size > 0

  spec latest = looks[looks.size - 1]

  require is_in_order(looks), latest.at <= next.at
  require identical(next.reports, latest.reports), no_hold_ends(condition, looks, next.at)
  require every _, report in latest.reports { not (latest.at < report.expires <= next.at) }

  claim is_true(condition, looks + [next]) == is_true(condition, looks)

  match condition {
    :fact(_, _) => {}
    :at_least(_, parts) => {
      prove every part in parts { is_true(part, looks + [next]) == is_true(part, looks) } by {
        nothing_changes(part, looks, next)
      }
    }
    :held(part, period) => {
      nothing_changes(part, looks, next)
      holding_needs_one_time(part, period, looks)
      holding_needs_one_time(part, period, looks + [next])
    }
  }
}
