// Works out how a condition stands at each look.
//
// Each part of it knows when it's next *due* to change by itself, and an index says which parts
// mention each fact. So most looks visit only the parts that they're about.
part of watch

// How a condition stands.
data Progress {
  since: Uptime?,  // when it last became true, or none if it isn't true
  parts: List<Progress> = [],
  due: Uptime = end_of_time,    // when a report in it next expires, or a holding period in it ends
  true_parts: Size = 0,         // for a list of conditions, how many are true
  agenda: Agenda = Agenda([]),  // for a list of conditions, when each is due

  // No holding period in it ended after this, and none of its facts came true after it. A fact has
  // been true since its report was sent, though that was read later.
  last_takeover: Uptime,
}

// Returns how a condition stands now, given how it stood at the last look, if there was one.
fn progress_of(
  condition: Condition,
  before: read Progress?,
  reports: Map<Text, Report>,
  now: Uptime,
  past: ProofOnly<List<Look>>,
) -> Progress {
  spec looks = past + [Look { at: now, reports }]
  proved require is_in_order(looks)
  proved require if before is some(last) {
    describes(last, condition, past)
  } else {
    past.size == 0
  }

  claim describes(result, condition, looks)
  claim is_on_schedule(result, condition, reports, now)

  var progress = Progress { since: before?.since, last_takeover: before?.last_takeover else 0s }
  match condition {
    :fact(name, wanted) => progress.judge_fact(reports.get(name), wanted, now)
    :at_least(count, conditions) => {
      var parts = List<Progress>()
      for index, part in conditions {
        invariant parts.size == index
        invariant every done in 0..index { describes(parts[done], conditions[done], looks) }
        invariant every done in 0..index {
          is_on_schedule(parts[done], conditions[done], reports, now)
        }

        parts.push(progress_of(part, before?.parts[index], reports, now, past))
      }

      prove every at in 0..parts.size {
        (parts[at].since is not none) == is_true(conditions[at], looks)
      }

      progress.set_parts(parts)
      progress.judge_list(count, now)
    }
    :held(part, period) => {
      progress.parts.push(progress_of(part, before?.parts[0], reports, now, past))
      proof meaning.holding_needs_one_time(part, period, looks)
      progress.judge_period(period, now)
    }
  }

  progress
}

// Does what `progress_of` does, for a look at which only this fact's report is new.
fn Progress.revise(
  edit self,
  condition: Condition,
  index: Index,
  name: Str,
  report: Report,
  sent: Uptime,
  now: Uptime,
  past: ProofOnly<List<Look>>,
  look: ProofOnly<Look>,
) {
  spec looks = past + [look]
  proved require is_in_order(past), is_next_report(past, look, name, report), look.at == now
  proved require is_index_of(index, condition), is_up_to_date(self, condition, past)
  claim is_up_to_date(self, condition, looks)

  match condition {
    :fact(own_name, wanted) => {
      if own_name != name { return }

      @last_takeover = min(if @since is none { now } else { @last_takeover }, sent)
      @judge_fact(report, wanted, now)
    }
    :at_least(count, parts) => {
      // This is why the other parts needn't be visited.
      prove every at in 0..parts.size {
        if not mentions(parts[at], name) { is_up_to_date(@parts[at], parts[at], looks) }
      } by {
        can_be_passed_over(@parts[at], parts[at], past, look)  // None of its facts has changed.
      }

      positions = index.parts_with(name)
      prove are_positions(positions, name, parts)
      for done, at in positions {
        invariant @parts.size == parts.size and @since == old @since and has_totals(self)
        invariant every later in done..positions.size {
          is_up_to_date(@parts[positions[later]], parts[positions[later]], past)
        }

        invariant every each in 0..parts.size {
          positions[done..].has(each) or is_up_to_date(@parts[each], parts[each], looks)
        }

        was_true = @parts[at].since is not none
        @parts[at].revise(parts[at], index.parts[at], name, report, sent, now, past, look)
        @count_in(at, was_true)
      }

      prove every at in 0..parts.size { is_up_to_date(@parts[at], parts[at], looks) }
      prove every at in 0..parts.size {
        (@parts[at].since is not none) == is_true(parts[at], looks)
      }

      @judge_list(count, now)
    }
    :held(part, period) => {
      @parts[0].revise(part, index, name, report, sent, now, past, look)
      proof meaning.holding_needs_one_time(part, period, looks)
      @judge_period(period, now)
    }
  }
}

// Does what `progress_of` does, for a look at which no report is new.
fn Progress.pass_to(
  edit self,
  condition: Condition,
  reports: Map<Text, Report>,
  now: Uptime,
  past: ProofOnly<List<Look>>,
) {
  spec look = Look { at: now, reports }
  spec looks = past + [look]
  proved require past.last() is some(latest)
    and latest.at <= now
    and identical(latest.reports, reports)
  proved require is_in_order(past), is_up_to_date(self, condition, past)
  claim is_up_to_date(self, condition, looks)

  if now < @due {
    proof can_be_passed_over(self, condition, past, look)
    return
  }

  match condition {
    :fact(name, wanted) => @judge_fact(reports.get(name), wanted, now)
    :at_least(count, parts) => {
      // This is why the other parts needn't be visited.
      prove every at in 0..parts.size {
        if now < @parts[at].due { is_up_to_date(@parts[at], parts[at], looks) }
      } by {
        can_be_passed_over(@parts[at], parts[at], past, look)
      }

      positions = @agenda.due_by(now)
      for done, at in positions {
        invariant @parts.size == parts.size and @since == old @since and has_totals(self)
        invariant every later in done..positions.size {
          is_up_to_date(@parts[positions[later]], parts[positions[later]], past)
        }

        invariant every each in 0..parts.size {
          positions[done..].has(each) or is_up_to_date(@parts[each], parts[each], looks)
        }

        was_true = @parts[at].since is not none
        @parts[at].pass_to(parts[at], reports, now, past)
        @count_in(at, was_true)
      }

      prove every at in 0..parts.size { is_up_to_date(@parts[at], parts[at], looks) }
      prove every at in 0..parts.size {
        (@parts[at].since is not none) == is_true(parts[at], looks)
      }

      @judge_list(count, now)
    }
    :held(part, period) => {
      @parts[0].pass_to(part, reports, now, past)
      proof meaning.holding_needs_one_time(part, period, looks)
      @judge_period(period, now)
    }
  }
}

// Gives a list its parts, and works out their totals.
fn Progress.set_parts(edit self, take parts: List<Progress>) {
  @true_parts = parts.count(part => part.since is not none)
  for part in parts { @last_takeover = max(@last_takeover, part.last_takeover) }
  @agenda = Agenda(parts.map(part => part.due))
  @parts = parts
}

// Brings a list's totals up to date, after this part has changed.
inline fn Progress.count_in(edit self, at: Size, was_true: Bool) {
  if was_true { @true_parts -= 1 }
  if @parts[at].since is not none { @true_parts += 1 }
  @last_takeover = max(@last_takeover, @parts[at].last_takeover)
  @agenda.set(at, @parts[at].due)
}

// The rule for each kind of condition, whose parts have to be up to date already.

fn Progress.judge_fact(edit self, latest: Report?, wanted: Bool, now: Uptime) {
  @due = latest?.next_expiry(now) else end_of_time
  @conclude(latest is some(report) and report.is_current(now) and report.value == wanted, now)
}

fn Progress.judge_list(edit self, count: Size, now: Uptime) {
  proved require lists_each_due(@agenda, @parts),
    every at in 0..@parts.size { @parts[at].due >= now }
  claim @due >= now and every at in 0..@parts.size { @due <= @parts[at].due }

  @due = @agenda.earliest()
  @conclude(@true_parts >= count, now)
}

fn Progress.judge_period(edit self, period: Duration, now: Uptime) {
  began = @parts[0].since
  is_over = began is some(start) and now - start >= period
  @due = @parts[0].due
  if began is some(start) and not is_over { @due = min(@due, start + period) }
  @conclude(is_over, now)
  @last_takeover = max(@last_takeover, @parts[0].last_takeover)
  if @since is some(ended) { @last_takeover = max(@last_takeover, ended) }
}

fn Progress.conclude(edit self, is_met: Bool, now: Uptime) {
  @since = if is_met { @since else now } else { none }
}
