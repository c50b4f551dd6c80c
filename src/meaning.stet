// What a condition means, in the spec's words. None of this runs. watch.stet is proved against it.
import ./conditions { Condition }
import ./facts { Report, Uptime }

// The latest report of each fact, as it stood at one moment.
pub spec data Look { at: Uptime, reports: Map<Text, Report> }

// Whether a fact had been reported with this value, and hadn't expired.
pub spec fn is_known(look: Look, name: Text, value: Bool) -> Bool {
  look.reports.get(name) is some(report) and report.value == value and look.at < report.expires
}

// Whether a condition is true at the last of these looks. Nothing before the first one counts.
pub spec fn is_true(condition: Condition, looks: [Look]) -> Bool {
  latest = looks.last() else return false
  match condition {
    :fact(name, wanted) => is_known(latest, name, wanted)
    :at_least(count, parts) => parts.count(part => is_true(part, looks)) >= count
    :held(part, period) => any first in 0..looks.size {
      latest.at - looks[first].at >= period
        and every index in first..looks.size { is_true(part, looks[..index + 1]) }
    }
  }
}

// Whether a condition is known to be false: too few of its parts could be true, even if every
// unknown fact went its way. A holding period is never known to be false.
pub spec fn is_false(condition: Condition, look: Look) -> Bool {
  match condition {
    :fact(name, wanted) => is_known(look, name, not wanted)
    :at_least(count, parts) => parts.size - parts.count(part => is_false(part, look)) < count
    :held(_, _) => false
  }
}

pub spec fn mentions(condition: Condition, name: Text) -> Bool {
  match condition {
    :fact(own_name, _) => own_name == name
    :at_least(_, parts) => any part in parts { mentions(part, name) }
    :held(part, _) => mentions(part, name)
  }
}

pub spec fn is_in_order(looks: [Look]) -> Bool {
  every later in 0..looks.size {
    every earlier in 0..later { looks[earlier].at <= looks[later].at }
  }
}

// No report of the condition's facts expired unseen, between one look and the next.
pub spec fn misses_no_expiry(condition: Condition, looks: [Look]) -> Bool {
  every index in 1..looks.size {
    every name, report in looks[index - 1].reports {
      not (mentions(condition, name) and looks[index - 1].at < report.expires < looks[index].at)
    }
  }
}

// The first look of the unbroken run, up to the last look, in which a condition has been true. It's
// `looks.size` if the condition isn't true now.
pub spec fn run_start(condition: Condition, looks: [Look]) -> Int {
  claim 0 <= result <= looks.size
  claim (result < looks.size) == is_true(condition, looks)
  claim every index in result..looks.size { is_true(condition, looks[..index + 1]) }
  claim result == 0 or not is_true(condition, looks[..result])

  if is_true(condition, looks) { run_start(condition, looks[..looks.size - 1]) } else { looks.size }
}

pub spec fn true_since(condition: Condition, looks: [Look]) -> Uptime? {
  if is_true(condition, looks) { looks[run_start(condition, looks)].at } else { none }
}

// Whether a condition has been true from `moment` on, through the same facts all along.
pub spec fn has_stood_since(condition: Condition, looks: [Look], moment: Uptime) -> Bool {
  true_since(condition, looks) is some(since) and since <= moment and match condition {
    :fact(_, _) => true
    :at_least(count, parts) => parts.count(part => has_stood_since(part, looks, moment)) >= count
    :held(part, _) => has_stood_since(part, looks, moment)
  }
}

// To judge a holding period, it's enough to know when its part last became true.
pub proof fn holding_needs_one_time(part: Condition, period: Duration, looks: [Look]) {
  require is_in_order(looks), looks.size > 0
  claim is_true(:held(part, period), looks)
    == (true_since(part, looks) is some(since) and looks[looks.size - 1].at - since >= period)
}

// No holding period in the condition ends after the last look and by `until`.
pub spec fn no_hold_ends(condition: Condition, looks: [Look], until: Uptime) -> Bool {
  match condition {
    :fact(_, _) => true
    :at_least(_, parts) => every part in parts { no_hold_ends(part, looks, until) }
    :held(part, period) => no_hold_ends(part, looks, until)
      and (is_true(condition, looks)
        or not (true_since(part, looks) is some(since) and until - since >= period))
  }
}

// While no report arrives or expires and no holding period ends, another look would show nothing
// new. So what's true at every look is true at every moment between them.
pub proof fn nothing_changes(condition: Condition, looks: [Look], next: Look) {
  require looks.size > 0

  spec latest = looks[looks.size - 1]

  require is_in_order(looks), latest.at <= next.at
  require identical(next.reports, latest.reports), no_hold_ends(condition, looks, next.at)
  require every name, report in latest.reports {
    not (mentions(condition, name) and latest.at < report.expires <= next.at)
  }

  claim is_true(condition, looks + [next]) == is_true(condition, looks)

  match condition {
    :fact(_, _) => {}
    :at_least(_, parts) => {
      prove every part in parts { is_true(part, looks + [next]) == is_true(part, looks) } by {
        nothing_changes(part, looks, next)
      }
    }
    :held(part, period) => {
      nothing_changes(part, looks, next)
      holding_needs_one_time(part, period, looks + [next])
    }
  }
}

// The harm that must never happen, however the rules above are worded.

// Forgetting facts, at any of the looks, never makes a condition true. So neither does an expiry,
// wherever the condition had a `not`.
pub proof fn a_lapse_never_helps(condition: Condition, lapsed: [Look], full: [Look]) {
  require lapsed.size == full.size
  require every index in 0..full.size { knows_no_more(lapsed[index], full[index]) }
  claim if is_true(condition, lapsed) { is_true(condition, full) }

  match condition {
    :fact(_, _) => {}
    :at_least(_, parts) => {
      prove every part in parts {
        if is_true(part, lapsed) { is_true(part, full) }
      } by {
        a_lapse_never_helps(part, lapsed, full)
      }
    }
    :held(part, _) => {
      prove every index in 0..full.size {
        if is_true(part, lapsed[..index + 1]) { is_true(part, full[..index + 1]) }
      } by {
        a_lapse_never_helps(part, lapsed[..index + 1], full[..index + 1])
      }
    }
  }
}

pub spec fn knows_no_more(lapsed: Look, full: Look) -> Bool {
  lapsed.at == full.at and every name: Text {
    every value: Bool {
      if is_known(lapsed, name, value) { is_known(full, name, value) }
    }
  }
}

// Whether the facts at one look, by themselves, satisfy a condition with its holding periods
// removed.
pub spec fn holds_at_once(condition: Condition, look: Look) -> Bool {
  match condition {
    :fact(name, wanted) => is_known(look, name, wanted)
    :at_least(count, parts) => parts.count(part => holds_at_once(part, look)) >= count
    :held(part, _) => holds_at_once(part, look)
  }
}

// Nothing that was true earlier can stand in for a fact that isn't true now.
pub proof fn facts_hold_together(condition: Condition, looks: [Look]) {
  claim if is_true(condition, looks) { holds_at_once(condition, looks[looks.size - 1]) }

  match condition {
    :fact(_, _) => {}
    :at_least(_, parts) => {
      prove every part in parts {
        if is_true(part, looks) { holds_at_once(part, looks[looks.size - 1]) }
      } by {
        facts_hold_together(part, looks)
      }
    }
    :held(part, _) => facts_hold_together(part, looks)
  }
}
