// The terms and lemmas that the claims about a Progress use. None of this runs.
part of watch

// Whether `progress` is right, for a condition and all of its parts, after these looks.
spec fn describes(progress: Progress, condition: Condition, looks: [Look]) -> Bool {
  progress.since == true_since(condition, looks) and match condition {
    :fact(_, _) => true
    :at_least(_, parts) => progress.parts.size == parts.size
      and progress.true_parts == progress.parts.count(part => part.since is not none)
      and every index in 0..parts.size { describes(progress.parts[index], parts[index], looks) }
    :held(part, _) => progress.parts.size == 1 and describes(progress.parts[0], part, looks)
  }
}

spec fn has_totals(progress: Progress) -> Bool {
  progress.true_parts == progress.parts.count(part => part.since is not none)
    and lists_each_due(progress.agenda, progress.parts)
}

// Whether a look differs from the one before only by this report.
spec fn is_next_report(past: [Look], look: Look, name: Text, report: Report) -> Bool {
  past.last() is some(latest)
    and look.at == latest.at
    and look.reports.get(name) == report
    and every other: Text {
      other == name or look.reports.get(other) == latest.reports.get(other)
    }
}

spec fn is_up_to_date(progress: Progress, condition: Condition, looks: [Look]) -> Bool {
  describes(progress, condition, looks)
    and looks.last() is some(latest)
    and is_on_schedule(progress, condition, latest.reports, latest.at)
}

spec fn lists_each_due(agenda: Agenda, parts: [Progress]) -> Bool {
  agenda.times.size == parts.size
    and every at in 0..parts.size { agenda.times[at] == parts[at].due }
}

// Whether a condition and all of its parts are due no later than anything in them changes.
spec fn is_on_schedule(
  progress: Progress,
  condition: Condition,
  reports: Map<Text, Report>,
  now: Uptime,
) -> Bool {
  progress.due >= now and match condition {
    :fact(name, _) =>
      not (reports.get(name) is some(report) and now < report.expires < progress.due)
    :at_least(_, parts) => progress.parts.size == parts.size
      and lists_each_due(progress.agenda, progress.parts)
      and every at in 0..parts.size {
        progress.due <= progress.parts[at].due
          and is_on_schedule(progress.parts[at], parts[at], reports, now)
      }
    :held(part, period) => progress.parts.size == 1
      and progress.due <= progress.parts[0].due
      and (if progress.parts[0].since is some(since) and now - since < period {
        progress.due <= since + period
      })
      and is_on_schedule(progress.parts[0], part, reports, now)
  }
}

// Before `due`, none of the condition's reports expires and none of its holding periods ends.
spec fn is_quiet_until(due: Uptime, condition: Condition, looks: [Look]) -> Bool {
  latest = looks.last() else return false
  (every name: Text {
    if mentions(condition, name) and latest.reports.get(name) is some(report) {
      not (latest.at < report.expires < due)
    }
  })
    and every moment: Uptime {
      if latest.at <= moment < due { no_hold_ends(condition, looks, moment) }
    }
}

// A look needs no work where none of a condition's facts has changed, and no holding period ended.
proof fn stays_right(progress: Progress, condition: Condition, past: [Look], look: Look) {
  require past.size > 0

  spec latest = past[past.size - 1]

  require is_in_order(past), latest.at <= look.at, describes(progress, condition, past)
  require look.at == latest.at or no_hold_ends(condition, past, look.at)
  require every name: Text {
    if mentions(condition, name) {
      is_known(look, name, true) == is_known(latest, name, true)
        and is_known(look, name, false) == is_known(latest, name, false)
    }
  }

  claim describes(progress, condition, past + [look])

  match condition {
    :fact(name, _) => prove mentions(condition, name)
    :at_least(_, parts) => {
      prove every at in 0..parts.size {
        describes(progress.parts[at], parts[at], past + [look])
      } by {
        stays_right(progress.parts[at], parts[at], past, look)
      }
    }
    :held(part, period) => {
      stays_right(progress.parts[0], part, past, look)
      meaning.holding_needs_one_time(part, period, past)
      meaning.holding_needs_one_time(part, period, past + [look])
    }
  }

  prove is_true(condition, past + [look]) == is_true(condition, past)
}

proof fn nothing_is_sooner(progress: Progress, condition: Condition, looks: [Look]) {
  require is_in_order(looks), is_up_to_date(progress, condition, looks)

  claim is_quiet_until(progress.due, condition, looks)

  match condition {
    :fact(_, _) => {}
    :at_least(_, parts) => {
      prove every at in 0..parts.size {
        is_quiet_until(progress.parts[at].due, parts[at], looks)
      } by {
        nothing_is_sooner(progress.parts[at], parts[at], looks)
      }
    }
    :held(part, _) => nothing_is_sooner(progress.parts[0], part, looks)
  }
}

// A condition needs no work at a look that has no news of it, unless time has passed and it's due.
proof fn can_be_passed_over(progress: Progress, condition: Condition, past: [Look], look: Look) {
  require past.size > 0

  spec latest = past[past.size - 1]

  require is_in_order(past), is_up_to_date(progress, condition, past)
  require look.at == latest.at or latest.at <= look.at < progress.due
  require every name: Text {
    if mentions(condition, name) { look.reports.get(name) == latest.reports.get(name) }
  }

  claim is_up_to_date(progress, condition, past + [look])

  nothing_is_sooner(progress, condition, past)
  stays_right(progress, condition, past, look)
  match condition {
    :fact(name, _) => prove mentions(condition, name)
    :at_least(_, parts) => {
      prove every at in 0..parts.size {
        is_on_schedule(progress.parts[at], parts[at], look.reports, look.at)
      } by {
        can_be_passed_over(progress.parts[at], parts[at], past, look)
      }
    }
    :held(part, _) => can_be_passed_over(progress.parts[0], part, past, look)
  }
}
