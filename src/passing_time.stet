// Each part of a condition knows when it's next *due* to change by itself. So a look at an expiry,
// or at the end of a holding period, visits only the parts that it's about.
part of watch

// Does what `progress_of` does, for a look at which no report is new.
fn Progress.pass_to(
  edit self,
  condition: Condition,
  reports: Map<Text, Report>,
  now: Uptime,
  past: ProofOnly<List<Look>>,
) {
  spec look = Look { at: now, reports }
  spec looks = past + [look]
  proved require past.last() is some(latest)
    and latest.at <= now
    and identical(latest.reports, reports)
  proved require is_in_order(past), is_up_to_date(self, condition, past)
  claim is_up_to_date(self, condition, looks)

  if now < @due {
    proof can_be_passed_over(self, condition, past, look)
    return
  }

  is_met = match condition {
    :fact(name, wanted) => {
      @due = reports.get(name)?.next_expiry(now) else end_of_time
      reports.get(name) is some(report) and report.is_current(now) and report.value == wanted
    }
    :at_least(count, parts) => {
      // This is why the other parts needn't be visited.
      prove every at in 0..parts.size {
        if now < @parts[at].due { is_up_to_date(@parts[at], parts[at], looks) }
      } by {
        can_be_passed_over(@parts[at], parts[at], past, look)
      }

      positions = @agenda.due_by(now)
      for done, at in positions {
        invariant @parts.size == parts.size and @since == old @since and has_totals(self)
        invariant every later in done..positions.size {
          is_up_to_date(@parts[positions[later]], parts[positions[later]], past)
        }

        invariant every each in 0..parts.size {
          positions[done..].has(each) or is_up_to_date(@parts[each], parts[each], looks)
        }

        was_true = @parts[at].since is not none
        @parts[at].pass_to(parts[at], reports, now, past)
        @count_in(at, was_true)
      }

      prove every at in 0..parts.size { is_up_to_date(@parts[at], parts[at], looks) }
      prove every at in 0..parts.size {
        (@parts[at].since is not none) == is_true(parts[at], looks)
      }

      @due = earliest_due(@agenda, proof_only(@parts), proof_only(now))
      @true_parts >= count
    }
    :held(part, period) => {
      @parts[0].pass_to(part, reports, now, past)
      proof meaning.holding_needs_one_time(part, period, looks)
      @last_takeover = max(@last_takeover, @parts[0].last_takeover)
      @due = @parts[0].due_when_held(period, now)
      @parts[0].since is some(since) and now - since >= period
    }
  }

  @conclude(condition, is_met, now)
}

fn earliest_due(
  agenda: Agenda,
  parts: ProofOnly<List<Progress>>,
  now: ProofOnly<Uptime>,
) -> Uptime {
  proved require lists_each_due(agenda, parts), every at in 0..parts.size { parts[at].due >= now }
  claim result >= now and every at in 0..parts.size { result <= parts[at].due }

  agenda.earliest()
}

// When a holding period around this part is due.
fn Progress.due_when_held(self, period: Duration, now: Uptime) -> Uptime {
  if @since is some(since) and now - since < period { min(@due, since + period) } else { @due }
}

spec fn is_up_to_date(progress: Progress, condition: Condition, looks: [Look]) -> Bool {
  describes(progress, condition, looks)
    and looks.last() is some(latest)
    and is_on_schedule(progress, condition, latest.reports, latest.at)
}

spec fn lists_each_due(agenda: Agenda, parts: [Progress]) -> Bool {
  agenda.times.size == parts.size
    and every at in 0..parts.size { agenda.times[at] == parts[at].due }
}

// Whether a condition and all of its parts are due no later than anything in them changes.
spec fn is_on_schedule(
  progress: Progress,
  condition: Condition,
  reports: Map<Text, Report>,
  now: Uptime,
) -> Bool {
  progress.due >= now and match condition {
    :fact(name, _) =>
      not (reports.get(name) is some(report) and now < report.expires < progress.due)
    :at_least(_, parts) => progress.parts.size == parts.size
      and lists_each_due(progress.agenda, progress.parts)
      and every at in 0..parts.size {
        progress.due <= progress.parts[at].due
          and is_on_schedule(progress.parts[at], parts[at], reports, now)
      }
    :held(part, period) => progress.parts.size == 1
      and progress.due <= progress.parts[0].due
      and (if progress.parts[0].since is some(since) and now - since < period {
        progress.due <= since + period
      })
      and is_on_schedule(progress.parts[0], part, reports, now)
  }
}

// Before `due`, none of the condition's reports expires and none of its holding periods ends.
spec fn is_quiet_until(due: Uptime, condition: Condition, looks: [Look]) -> Bool {
  latest = looks.last() else return false
  (every name: Text {
    if mentions(condition, name) and latest.reports.get(name) is some(report) {
      not (latest.at < report.expires < due)
    }
  })
    and every moment: Uptime {
      if latest.at <= moment < due { no_hold_ends(condition, looks, moment) }
    }
}

proof fn nothing_is_sooner(progress: Progress, condition: Condition, looks: [Look]) {
  require is_in_order(looks), is_up_to_date(progress, condition, looks)

  claim is_quiet_until(progress.due, condition, looks)

  match condition {
    :fact(_, _) => {}
    :at_least(_, parts) => {
      prove every at in 0..parts.size {
        is_quiet_until(progress.parts[at].due, parts[at], looks)
      } by {
        nothing_is_sooner(progress.parts[at], parts[at], looks)
      }
    }
    :held(part, _) => nothing_is_sooner(progress.parts[0], part, looks)
  }
}

// A condition needs no work at a look that has no news of it, unless time has passed and it's due.
proof fn can_be_passed_over(progress: Progress, condition: Condition, past: [Look], look: Look) {
  require past.size > 0

  spec latest = past[past.size - 1]

  require is_in_order(past), is_up_to_date(progress, condition, past)
  require look.at == latest.at or latest.at <= look.at < progress.due
  require every name: Text {
    if mentions(condition, name) { look.reports.get(name) == latest.reports.get(name) }
  }

  claim is_up_to_date(progress, condition, past + [look])

  nothing_is_sooner(progress, condition, past)
  stays_right(progress, condition, past, look)
  match condition {
    :fact(name, _) => prove mentions(condition, name)
    :at_least(_, parts) => {
      prove every at in 0..parts.size {
        is_on_schedule(progress.parts[at], parts[at], look.reports, look.at)
      } by {
        can_be_passed_over(progress.parts[at], parts[at], past, look)
      }
    }
    :held(part, _) => can_be_passed_over(progress.parts[0], part, past, look)
  }
}
