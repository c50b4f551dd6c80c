// Follows one waiter's condition through time, and decides whether it's met.
//
// A watch takes a *look* at every moment when something can change: when a report arrives, when one
// expires, and when a holding period ends. So it sees every lapse, however short, and however late
// it's asked.
part guard, late_news, passing_time

import ./agenda { Agenda }
import ./conditions { Condition }
import ./fact_index { Index, are_positions, is_index_of }
import ./facts { Report, Uptime, end_of_time }
import ./in_the_way { blocks, supports }
import ./meaning {
  Look, has_stood_since, is_in_order, is_known, is_true, mentions, misses_no_expiry, no_hold_ends,
  true_since,
}

// How a condition stands.
data Progress {
  since: Uptime?,  // when it last became true, or none if it isn't true
  parts: List<Progress>,
  true_parts: Size,
  due: Uptime,     // when a report in it next expires, or a holding period in it ends
  agenda: Agenda,  // for a list of conditions, when each is due

  // No holding period in it ended after this, and none of its facts came true after it. A fact has
  // been true since its report was sent, though that was read later.
  last_takeover: Uptime,
}

// Whether `progress` is right, for a condition and all of its parts, after these looks.
spec fn describes(progress: Progress, condition: Condition, looks: [Look]) -> Bool {
  progress.since == true_since(condition, looks) and match condition {
    :fact(_, _) => true
    :at_least(_, parts) => progress.parts.size == parts.size
      and progress.true_parts == progress.parts.count(part => part.since is not none)
      and every index in 0..parts.size { describes(progress.parts[index], parts[index], looks) }
    :held(part, _) => progress.parts.size == 1 and describes(progress.parts[0], part, looks)
  }
}

// Returns how a condition stands now, given how it stood at the last look, if there was one.
fn progress_of(
  condition: Condition,
  before: read Progress?,
  reports: Map<Text, Report>,
  now: Uptime,
  past: ProofOnly<List<Look>>,
) -> Progress {
  spec looks = past + [Look { at: now, reports }]
  proved require is_in_order(looks)
  proved require if before is some(last) {
    describes(last, condition, past)
  } else {
    past.size == 0
  }

  claim describes(result, condition, looks)
  claim is_on_schedule(result, condition, reports, now)

  var parts = List<Progress>(), agenda = Agenda([]), due = end_of_time
  is_met = match condition {
    :fact(name, wanted) => {
      due = reports.get(name)?.next_expiry(now) else end_of_time
      reports.get(name) is some(report) and report.is_current(now) and report.value == wanted
    }
    :at_least(count, conditions) => {
      for index, part in conditions {
        invariant parts.size == index
        invariant every done in 0..index { describes(parts[done], conditions[done], looks) }
        invariant every done in 0..index {
          is_on_schedule(parts[done], conditions[done], reports, now)
        }

        parts.push(progress_of(part, before?.parts[index], reports, now, past))
      }

      agenda = Agenda(parts.map(part => part.due))
      due = earliest_due(agenda, proof_only(parts), proof_only(now))
      prove every at in 0..parts.size {
        (parts[at].since is not none) == is_true(conditions[at], looks)
      }

      parts.count(part => part.since is not none) >= count
    }
    :held(part, period) => {
      parts.push(progress_of(part, before?.parts[0], reports, now, past))
      proof meaning.holding_needs_one_time(part, period, looks)
      due = parts[0].due_when_held(period, now)
      parts[0].since is some(since) and now - since >= period
    }
  }

  since: Uptime? = if is_met { before?.since else now } else { none }
  var last_takeover = before?.last_takeover else 0s
  for part in parts { last_takeover = max(last_takeover, part.last_takeover) }
  if condition is :held(_, _) and since is some(ended) { last_takeover = max(last_takeover, ended) }
  Progress {
    since,
    true_parts: parts.count(part => part.since is not none),
    parts,
    due,
    agenda,
    last_takeover,
  }
}

// Does what `progress_of` does, for a look at which only this fact's report is new.
fn Progress.revise(
  edit self,
  condition: Condition,
  index: Index,
  name: Str,
  report: Report,
  sent: Uptime,
  now: Uptime,
  past: ProofOnly<List<Look>>,
  look: ProofOnly<Look>,
) {
  spec looks = past + [look]
  proved require is_in_order(past), is_next_report(past, look, name, report), look.at == now
  proved require is_index_of(index, condition), is_up_to_date(self, condition, past)
  claim is_up_to_date(self, condition, looks)

  is_met = match condition {
    :fact(own_name, wanted) => {
      if own_name != name { return }

      @last_takeover = min(if @since is none { now } else { @last_takeover }, sent)
      @due = report.next_expiry(now)
      report.is_current(now) and report.value == wanted
    }
    :at_least(count, parts) => {
      // This is why the other parts needn't be visited.
      prove every at in 0..parts.size {
        if not mentions(parts[at], name) { is_up_to_date(@parts[at], parts[at], looks) }
      } by {
        can_be_passed_over(@parts[at], parts[at], past, look)  // None of its facts has changed.
      }

      positions = index.parts_with(name)
      prove are_positions(positions, name, parts)
      for done, at in positions {
        invariant @parts.size == parts.size and @since == old @since and has_totals(self)
        invariant every later in done..positions.size {
          is_up_to_date(@parts[positions[later]], parts[positions[later]], past)
        }

        invariant every each in 0..parts.size {
          positions[done..].has(each) or is_up_to_date(@parts[each], parts[each], looks)
        }

        was_true = @parts[at].since is not none
        @parts[at].revise(parts[at], index.parts[at], name, report, sent, now, past, look)
        @count_in(at, was_true)
      }

      prove every at in 0..parts.size { is_up_to_date(@parts[at], parts[at], looks) }
      prove every at in 0..parts.size {
        (@parts[at].since is not none) == is_true(parts[at], looks)
      }

      @due = earliest_due(@agenda, proof_only(@parts), proof_only(now))
      @true_parts >= count
    }
    :held(part, period) => {
      @parts[0].revise(part, index, name, report, sent, now, past, look)
      proof meaning.holding_needs_one_time(part, period, looks)
      @last_takeover = max(@last_takeover, @parts[0].last_takeover)
      @due = @parts[0].due_when_held(period, now)
      @parts[0].since is some(since) and now - since >= period
    }
  }

  @conclude(condition, is_met, now)
}

// Brings a list's totals up to date, after this part has changed.
inline fn Progress.count_in(edit self, at: Size, was_true: Bool) {
  if was_true { @true_parts -= 1 }
  if @parts[at].since is not none { @true_parts += 1 }
  @last_takeover = max(@last_takeover, @parts[at].last_takeover)
  @agenda.set(at, @parts[at].due)
}

spec fn has_totals(progress: Progress) -> Bool {
  progress.true_parts == progress.parts.count(part => part.since is not none)
    and lists_each_due(progress.agenda, progress.parts)
}

fn Progress.conclude(edit self, condition: Condition, is_met: Bool, now: Uptime) {
  @since = if is_met { @since else now } else { none }
  if condition is :held(_, _) and @since is some(ended) {
    @last_takeover = max(@last_takeover, ended)
  }
}

// Whether a look differs from the one before only by this report.
spec fn is_next_report(past: [Look], look: Look, name: Text, report: Report) -> Bool {
  past.last() is some(latest)
    and look.at == latest.at
    and look.reports.get(name) == report
    and every other: Text {
      other == name or look.reports.get(other) == latest.reports.get(other)
    }
}

// A look needs no work where none of a condition's facts has changed, and no holding period ended.
proof fn stays_right(progress: Progress, condition: Condition, past: [Look], look: Look) {
  require past.size > 0

  spec latest = past[past.size - 1]

  require is_in_order(past), latest.at <= look.at, describes(progress, condition, past)
  require look.at == latest.at or no_hold_ends(condition, past, look.at)
  require every name: Text {
    if mentions(condition, name) {
      is_known(look, name, true) == is_known(latest, name, true)
        and is_known(look, name, false) == is_known(latest, name, false)
    }
  }

  claim describes(progress, condition, past + [look])

  match condition {
    :fact(name, _) => prove mentions(condition, name)
    :at_least(_, parts) => {
      prove every at in 0..parts.size {
        describes(progress.parts[at], parts[at], past + [look])
      } by {
        stays_right(progress.parts[at], parts[at], past, look)
      }
    }
    :held(part, period) => {
      stays_right(progress.parts[0], part, past, look)
      meaning.holding_needs_one_time(part, period, past)
      meaning.holding_needs_one_time(part, period, past + [look])
    }
  }

  prove is_true(condition, past + [look]) == is_true(condition, past)
}

// The board copies a watch to change it, so the large parts that it can share are frozen.
pub type Watch {
  pub readonly condition: Frozen<Condition>,
  pub readonly reports: Map<Text, Report>,
  index: Frozen<Index>,
  progress: Progress,
  pub readonly now: Uptime,                   // the time of the latest look
  pub readonly looks: ProofOnly<List<Look>>,  // every look since it began or restarted
  pub readonly guard: Guard = :off,
  pub readonly release: ProofOnly<Release> = proof_only(Release { look: 0 }),
}
  claim @looks.size > 0 and @looks[@looks.size - 1].at == @now
  claim identical(@looks[@looks.size - 1].reports, @reports)
  claim is_in_order(@looks) and misses_no_expiry(@condition, @looks)
  claim is_up_to_date(@progress, @condition, @looks) and is_index_of(@index, @condition)
  claim every method { @condition.value == (old @condition).value }
  claim misses_no_lapse(@guard, @release.look, @condition, @looks)
  claim if @guard is :holding { is_true(@condition, @looks) }
  claim if @guard is :lapsed(_, _) { @guard.has_lapsed_by(@now) }
  claim every method {
    @release.look == old @release.look and carries_on(old @guard, @guard)
  }

// Starts to watch, with every holding period at zero. `reports` has what's known of the facts.
pub fn Watch.new(take condition: Condition, take reports: Map<Text, Report>, now: Uptime) -> Watch {
  claim result.condition.value == condition and identical(result.reports, reports)
  claim result.looks.size == 1 and result.now == now

  progress = progress_of(condition, none, reports, now, proof_only([]))
  looks: ProofOnly<List<Look>> = proof_only([Look { at: now, reports }])
  index = Frozen.of(Index(condition))
  Watch { condition: Frozen.of(condition), index, reports, progress, now, looks }
}

// When the condition last became true, or none if it isn't true.
pub fn Watch.met_since(self) -> Uptime? {
  claim (result is not none) == is_true(@condition, @looks)
  claim result == true_since(@condition, @looks)

  @progress.since
}

// Whether the facts that make the condition true have done so from `moment` on.
pub fn Watch.stands_since(self, moment: Uptime) -> Bool {
  claim result == has_stood_since(@condition, @looks, moment)

  stands_since(@condition, @progress, moment, @looks)
}

fn stands_since(
  condition: Condition,
  progress: Progress,
  moment: Uptime,
  looks: ProofOnly<List<Look>>,
) -> Bool {
  proved require describes(progress, condition, looks)
  claim result == has_stood_since(condition, looks, moment)

  progress.since is some(since) and since <= moment and match condition {
    :fact(_, _) => true
    :at_least(count, parts) => {
      var standing = 0
      for index, part in parts {
        if stands_since(part, progress.parts[index], moment, looks) { standing += 1 }
      }

      standing >= count
    }
    :held(part, _) => stands_since(part, progress.parts[0], moment, looks)
  }
}

// Takes in a report that arrives at the time of the latest look. `sent` is kept for `allow_for`.
// With `is_past`, it stands for a gap that a newer report has already closed.
pub fn Watch.hear(edit self, name: Str, report: Report, sent: Uptime, is_past: Bool = false) {
  claim @reports.get(name) == report
  claim every other: Text {
    other == name or @reports.get(other) == (old @reports).get(other)
  }

  claim identical(@looks, old @looks + [Look { at: old @now, reports: @reports }])

  // A guard lapses exactly when the report leaves its condition untrue.
  claim (@guard is :holding) == (old @guard is :holding and is_true(@condition, @looks))

  // A timely renewal never does.
  claim if (old @reports).get(name) is some(last)
      and last.value == report.value
      and @now < last.expires
      and @now < report.expires {
    @guard == old @guard
  } by {
    stays_right(old @progress, @condition, old @looks, Look { at: @now, reports: @reports })
  }

  @reports[name] = report
  @progress.revise(
    @condition,
    @index,
    name,
    report,
    sent,
    @now,
    @looks,
    proof_only(Look { at: @now, reports: @reports }),
  )
  @looks = proof_only(@looks + [Look { at: @now, reports: @reports }])
  if @guard.is_broken_by(@progress) {
    blockers = blockers_of(@condition, @progress, @reports, @now, @looks)
    @guard.record(if is_past { :late_report } else { :blocked(blockers, @now) }, @now)
  }
}

// Takes in reports that have all expired, in a single look, so that a lapse names all of them.
pub fn Watch.hear_together(edit self, expired: Map<Text, Report>) {
  claim every name: Text {
    @reports.get(name) == (expired.get(name) else (old @reports).get(name))
  }

  claim identical(@looks, old @looks + [Look { at: old @now, reports: @reports }])

  for name, report in expired { @reports[name] = report }
  @progress = progress_of(@condition, @progress, @reports, @now, @looks)
  @looks = proof_only(@looks + [Look { at: @now, reports: @reports }])
  if @guard.is_broken_by(@progress) {
    @guard.record(:blocked(blockers_of(@condition, @progress, @reports, @now, @looks), @now), @now)
  }
}

// Restarts each holding period in which this news may show a gap, by having the facts that took
// over lapse for an instant. A guard is like one more period, around the whole condition.
pub fn Watch.allow_for(edit self, news: LateNews) {
  claim @now == old @now and identical(@reports, old @reports)
  claim (old @looks).is_prefix_of(@looks)

  gap_start = min(news.sent, @now)
  @guard.backdate(gap_start)
  if @guard is :holding and not news.in_run(@condition, @index, @progress).is_empty() {
    @guard.record(:late_report, gap_start)
  }

  latecomers = news.latecomers(@condition, @index, @progress)
  if latecomers.is_empty() { return }
  var rest = copy @reports
  for name in latecomers { _ = rest.swap_remove(name) }
  lapsed = progress_of(@condition, @progress, rest, @now, @looks)
  @looks = proof_only(@looks + [Look { at: @now, reports: rest }])
  if @guard.is_broken_by(lapsed) { @guard.record(:late_report, gap_start) }
  @progress = progress_of(@condition, lapsed, @reports, @now, @looks)
  @looks = proof_only(@looks + [Look { at: @now, reports: @reports }])
  if @guard.is_broken_by(@progress) { @guard.record(:late_report, gap_start) }
}

// Lets time pass in which no report arrived. If the daemon has been down since the latest look, and
// came back at `up_since`, every holding period starts again from then.
pub fn Watch.advance(edit self, up_since: Uptime, until: Uptime) {
  require until >= @now, until >= up_since
  claim @now == until and identical(@reports, old @reports)

  claim every look in @looks {
    if look.at > old @now { identical(look.reports, old @reports) }
  }

  // Nothing from before the downtime counts. If there was none, nothing is forgotten.
  claim if old @now < up_since {
    @looks[0].at == up_since
  } else {
    (old @looks).is_prefix_of(@looks)
  }

  // Downtime is a lapse, whenever the guard's step ended.
  claim if old @now < up_since { @guard is :off | :lapsed(_, none) }

  if @now < up_since { @restart(up_since) }
  while @now < until { @look(min(@next_change(), until)) }
}

// The next time that anything changes, unless a report arrives first.
pub fn Watch.next_change(self) -> Uptime {
  claim result >= @now
  claim every name, report in @reports {
    if mentions(@condition, name) and report.expires > @now { result <= report.expires }
  }

  // A waiter that sleeps until then misses nothing.
  claim every moment: Uptime {
    if @now <= moment < result {
      is_true(@condition, @looks + [Look { at: moment, reports: @reports }])
        == is_true(@condition, @looks)
    }
  } by {
    meaning.nothing_changes(@condition, @looks, Look { at: moment, reports: @reports })
  }

  proof nothing_is_sooner(@progress, @condition, @looks)
  @progress.due
}

fn Watch.restart(edit self, now: Uptime) {
  @progress = progress_of(@condition, none, @reports, now, proof_only([]))
  @looks = proof_only([Look { at: now, reports: @reports }])
  @now = now
  @guard.record(:daemon_down, none)
}

fn Watch.look(edit self, now: Uptime) {
  proved require now >= @now
  proved require now <= @progress.due

  proof nothing_is_sooner(@progress, @condition, @looks)
  @progress.pass_to(@condition, @reports, now, @looks)
  @looks = proof_only(@looks + [Look { at: now, reports: @reports }])
  @now = now
  if @guard.is_broken_by(@progress) {
    @guard.record(:blocked(blockers_of(@condition, @progress, @reports, now, @looks), now), now)
  }
}

// A fact that is in a waiter's way.
pub data Blocker { name: Text, reason: Reason }

pub type Reason =
  | unknown                 // It has expired, or was never reported.
  | reported(Bool)          // It has this value, and the condition wants the other.
  | holding(until: Uptime)  // It's as it should be, but a holding period isn't over.

// The facts that are in the way, in the order that the condition names them. A part that's already
// true contributes none, so the rest of a satisfied `any` or `at least` is left out.
pub fn Watch.blockers(self) -> List<Blocker> {
  claim every blocker: Blocker { result.has(blocker) == blocks(blocker, @condition, @looks) }

  blockers_of(@condition, @progress, @reports, @now, @looks)
}

spec fn ends_with(looks: [Look], reports: Map<Text, Report>, now: Uptime) -> Bool {
  looks.last() is some(latest) and latest.at == now and identical(latest.reports, reports)
}

fn blockers_of(
  condition: Condition,
  progress: Progress,
  reports: Map<Text, Report>,
  now: Uptime,
  looks: ProofOnly<List<Look>>,
) -> List<Blocker> {
  proved require describes(progress, condition, looks), ends_with(looks, reports, now)
  claim every blocker: Blocker { result.has(blocker) == blocks(blocker, condition, looks) }

  Set.of(blockers_in(condition, progress, reports, now, looks)).keys()
}

fn blockers_in(
  condition: Condition,
  progress: Progress,
  reports: Map<Text, Report>,
  now: Uptime,
  looks: ProofOnly<List<Look>>,
) -> List<Blocker> {
  proved require describes(progress, condition, looks), ends_with(looks, reports, now)
  claim every blocker: Blocker { result.has(blocker) == blocks(blocker, condition, looks) }

  if progress.since is not none { return [] }
  match condition {
    :fact(name, _) => {
      if reports.get(name) is some(report) and report.is_current(now) {
        [Blocker { name, reason: :reported(report.value) }]
      } else {
        [Blocker { name, reason: :unknown }]
      }
    }
    :at_least(_, parts) => {
      var blockers = List<Blocker>()
      for index, part in parts {
        invariant every blocker: Blocker {
          blockers.has(blocker) == any done in parts[..index] { blocks(blocker, done, looks) }
        }

        blockers += blockers_in(part, progress.parts[index], reports, now, looks)
      }

      blockers
    }
    :held(part, period) => {
      inner = progress.parts[0]
      since = inner.since else return blockers_in(part, inner, reports, now, looks)
      supporters(part, inner, looks).map(name => Blocker { name, reason: :holding(since + period) })
    }
  }
}

// The facts that make a condition true, or none at all if it isn't.
fn supporters(
  condition: Condition,
  progress: Progress,
  looks: ProofOnly<List<Look>>,
) -> List<Text> {
  proved require describes(progress, condition, looks)
  claim every name: Text { result.has(name) == supports(name, condition, looks) }

  if progress.since is none { return [] }
  match condition {
    :fact(name, _) => [name]
    :at_least(_, parts) => {
      var names = List<Text>()
      for index, part in parts {
        invariant every name: Text {
          names.has(name) == any done in parts[..index] { supports(name, done, looks) }
        }

        names += supporters(part, progress.parts[index], looks)
      }

      names
    }
    :held(part, _) => supporters(part, progress.parts[0], looks)
  }
}
