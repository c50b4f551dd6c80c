// Follows one waiter's condition through time, and decides whether it's met.
//
// A watch takes a *look* at every moment when something can change: when a report arrives, when one
// expires, and when a holding period ends. So it sees every lapse, however short, and however late
// it's asked.
part watch_progress, watch_blockers, watch_guard, watch_late_news, watch_rules

import ./agenda { Agenda }
import ./conditions { Condition }
import ./fact_index { Index, are_positions, is_index_of }
import ./facts { Report, Uptime, end_of_time }
import ./in_the_way { blocks, supports }
import ./meaning {
  Look, has_stood_since, is_in_order, is_known, is_true, mentions, misses_no_expiry, no_hold_ends,
  true_since,
}

// The board copies a watch to change it, so the large parts that it can share are frozen.
pub type Watch {
  pub readonly condition: Frozen<Condition>,
  pub readonly reports: Map<Text, Report>,
  index: Frozen<Index>,
  progress: Progress,
  pub readonly now: Uptime,                   // the time of the latest look
  pub readonly looks: ProofOnly<List<Look>>,  // every look since it began or restarted
  pub readonly guard: Guard = :off,
  pub readonly release: ProofOnly<Release> = proof_only(Release { look: 0 }),
}
  claim @looks.size > 0 and @looks[@looks.size - 1].at == @now
  claim identical(@looks[@looks.size - 1].reports, @reports)
  claim is_in_order(@looks) and misses_no_expiry(@condition, @looks)
  claim is_up_to_date(@progress, @condition, @looks) and is_index_of(@index, @condition)
  claim every method { @condition.value == (old @condition).value }
  claim misses_no_lapse(@guard, @release.look, @condition, @looks)
  claim if @guard is :holding { is_true(@condition, @looks) }
  claim if @guard is :lapsed(_, _) { @guard.has_lapsed_by(@now) }
  claim every method {
    @release.look == old @release.look and carries_on(old @guard, @guard)
  }

// Starts to watch, with every holding period at zero. `reports` has what's known of the facts.
pub fn Watch.new(take condition: Condition, take reports: Map<Text, Report>, now: Uptime) -> Watch {
  claim result.condition.value == condition and identical(result.reports, reports)
  claim result.looks.size == 1 and result.now == now

  progress = progress_of(condition, none, reports, now, proof_only([]))
  looks: ProofOnly<List<Look>> = proof_only([Look { at: now, reports }])
  index = Frozen.of(Index(condition))
  Watch { condition: Frozen.of(condition), index, reports, progress, now, looks }
}

// When the condition last became true, or none if it isn't true.
pub fn Watch.met_since(self) -> Uptime? {
  claim (result is not none) == is_true(@condition, @looks)
  claim result == true_since(@condition, @looks)

  @progress.since
}

// Whether the facts that make the condition true have done so from `moment` on.
pub fn Watch.stands_since(self, moment: Uptime) -> Bool {
  claim result == has_stood_since(@condition, @looks, moment)

  stands_since(@condition, @progress, moment, @looks)
}

fn stands_since(
  condition: Condition,
  progress: Progress,
  moment: Uptime,
  looks: ProofOnly<List<Look>>,
) -> Bool {
  proved require describes(progress, condition, looks)
  claim result == has_stood_since(condition, looks, moment)

  progress.since is some(since) and since <= moment and match condition {
    :fact(_, _) => true
    :at_least(count, parts) => {
      var standing = 0
      for index, part in parts {
        if stands_since(part, progress.parts[index], moment, looks) { standing += 1 }
      }

      standing >= count
    }
    :held(part, _) => stands_since(part, progress.parts[0], moment, looks)
  }
}

// Takes in a report that arrives at the time of the latest look. `sent` is kept for `allow_for`.
// With `is_past`, it stands for a gap that a newer report has already closed.
pub fn Watch.hear(edit self, name: Str, report: Report, sent: Uptime, is_past: Bool = false) {
  claim @reports.get(name) == report
  claim every other: Text {
    other == name or @reports.get(other) == (old @reports).get(other)
  }

  claim identical(@looks, old @looks + [Look { at: old @now, reports: @reports }])

  // A guard lapses exactly when the report leaves its condition untrue.
  claim (@guard is :holding) == (old @guard is :holding and is_true(@condition, @looks))

  // A timely renewal never does.
  claim if (old @reports).get(name) is some(last)
      and last.value == report.value
      and @now < last.expires
      and @now < report.expires {
    @guard == old @guard
  } by {
    stays_right(old @progress, @condition, old @looks, Look { at: @now, reports: @reports })
  }

  @reports[name] = report
  @progress.revise(
    @condition,
    @index,
    name,
    report,
    sent,
    @now,
    @looks,
    proof_only(Look { at: @now, reports: @reports }),
  )
  gap_start: Uptime? = if is_past { @now } else { none }
  add_look(edit @looks, edit @guard, @condition, @progress, @reports, @now, gap_start)
}

// Takes in reports that have all expired, in a single look, so that a lapse names all of them.
pub fn Watch.hear_together(edit self, expired: Map<Text, Report>) {
  claim every name: Text {
    @reports.get(name) == (expired.get(name) else (old @reports).get(name))
  }

  claim identical(@looks, old @looks + [Look { at: old @now, reports: @reports }])

  for name, report in expired { @reports[name] = report }
  @progress = progress_of(@condition, @progress, @reports, @now, @looks)
  add_look(edit @looks, edit @guard, @condition, @progress, @reports, @now)
}

// Restarts each holding period in which this news may show a gap, by having the facts that took
// over lapse for an instant. A guard is like one more period, around the whole condition.
pub fn Watch.allow_for(edit self, news: LateNews) {
  claim @now == old @now and identical(@reports, old @reports)
  claim (old @looks).is_prefix_of(@looks)

  gap_start = min(news.sent, @now)
  @guard.backdate(gap_start)
  if @guard is :holding and not news.in_run(@condition, @index, @progress).is_empty() {
    @guard.record(:late_report, gap_start)
  }

  latecomers = news.latecomers(@condition, @index, @progress)
  if latecomers.is_empty() { return }
  var rest = copy @reports
  for name in latecomers { _ = rest.swap_remove(name) }
  lapsed = progress_of(@condition, @progress, rest, @now, @looks)
  add_look(edit @looks, edit @guard, @condition, lapsed, rest, @now, gap_start)
  @progress = progress_of(@condition, lapsed, @reports, @now, @looks)
  add_look(edit @looks, edit @guard, @condition, @progress, @reports, @now, gap_start)
}

// Lets time pass in which no report arrived. If the daemon has been down since the latest look, and
// came back at `up_since`, every holding period starts again from then.
pub fn Watch.advance(edit self, up_since: Uptime, until: Uptime) {
  require until >= @now, until >= up_since
  claim @now == until and identical(@reports, old @reports)

  claim every look in @looks {
    if look.at > old @now { identical(look.reports, old @reports) }
  }

  // Nothing from before the downtime counts. If there was none, nothing is forgotten.
  claim if old @now < up_since {
    @looks[0].at == up_since
  } else {
    (old @looks).is_prefix_of(@looks)
  }

  // Downtime is a lapse, whenever the guard's step ended.
  claim if old @now < up_since { @guard is :off | :lapsed(_, none) }

  if @now < up_since { @restart(up_since) }
  while @now < until { @look(min(@next_change(), until)) }
}

// The next time that anything changes, unless a report arrives first.
pub fn Watch.next_change(self) -> Uptime {
  claim result >= @now
  claim every name, report in @reports {
    if mentions(@condition, name) and report.expires > @now { result <= report.expires }
  }

  // A waiter that sleeps until then misses nothing.
  claim every moment: Uptime {
    if @now <= moment < result {
      is_true(@condition, @looks + [Look { at: moment, reports: @reports }])
        == is_true(@condition, @looks)
    }
  } by {
    meaning.nothing_changes(@condition, @looks, Look { at: moment, reports: @reports })
  }

  proof nothing_is_sooner(@progress, @condition, @looks)
  @progress.due
}

fn Watch.restart(edit self, now: Uptime) {
  @progress = progress_of(@condition, none, @reports, now, proof_only([]))
  @looks = proof_only([Look { at: now, reports: @reports }])
  @now = now
  @guard.record(:daemon_down, none)
}

fn Watch.look(edit self, now: Uptime) {
  proved require now >= @now
  proved require now <= @progress.due

  proof nothing_is_sooner(@progress, @condition, @looks)
  @progress.pass_to(@condition, @reports, now, @looks)
  @now = now
  add_look(edit @looks, edit @guard, @condition, @progress, @reports, @now)
}

// Adds the look that gave this progress, and tells the guard of any lapse. That's put down to the
// facts in the way, unless the look stands for a gap that late news shows from `gap_start`. This
// takes a watch's fields one by one, because the watch's claims hold again only once it returns.
fn add_look(
  edit looks: ProofOnly<List<Look>>,
  edit guard: Guard,
  condition: Condition,
  progress: Progress,
  reports: Map<Text, Report>,
  now: Uptime,
  gap_start: Uptime? = none,
) {
  proved require describes(progress, condition, looks + [Look { at: now, reports }])

  looks = proof_only(looks + [Look { at: now, reports }])
  if not guard.is_broken_by(progress) { return }
  if gap_start is some(start) { return guard.record(:late_report, start) }
  guard.record(:blocked(blockers_of(condition, progress, reports, now, looks), now), now)
}
