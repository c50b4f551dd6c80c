// After a release, a watch can go on as a *guard*, which remembers the first time that its
// condition lapsed. The condition may have recovered by the time that anyone asks.
part of watch

pub type Guard =
  | off
  | holding
  | lapsed(Lapse, not_before: Uptime?)  // After downtime, there's no telling when it began.

pub type Lapse = blocked(blockers: List<Blocker>, at: Uptime) | late_report | daemon_down

// Whether the condition may have lapsed at this moment or before it.
pub fn Guard.has_lapsed_by(self, moment: Uptime) -> Bool {
  :lapsed(_, not_before) = self else return false
  (not_before else return true) <= moment
}

// News that's read after a lapse may be older, and so show that it began sooner.
fn Guard.backdate(edit self, moment: Uptime?) {
  if edit self is :lapsed(_, not_before) and not_before is some(known) {
    not_before = moment.map(other => min(known, other))
  }
}

fn Guard.record(edit self, take lapse: Lapse, not_before: Uptime?) {
  if self is :holding { self = :lapsed(lapse, not_before) } else { @backdate(not_before) }
}

// Whether a look that leaves the condition like this is the first to show a lapse.
fn Guard.is_broken_by(self, progress: Progress) -> Bool {
  self is :holding and progress.since is none
}

// Returns a watch that guards the last part of this one's condition, which has to be true. That
// part's holding periods carry on.
pub fn Watch.guard_last_part(self) -> Watch {
  claim @condition.value is :at_least(_, parts) and parts.last() == result.condition.value
  claim identical(result.looks, @looks) and identical(result.reports, @reports)
  claim result.guard is :holding and result.release.look == @looks.size - 1

  :at_least(_, conditions) = @condition.value else panic("a guard is one of a list")
  last = conditions.size - 1
  if @progress.parts[last].since is none { panic("a guard begins at a release") }
  Watch {
    condition: Frozen.of(conditions[last]),
    reports: @reports,
    index: Frozen.of(@index.parts[last]),
    progress: @progress.parts[last],
    now: @now,
    looks: @looks,
    guard: :holding,
    release: proof_only(Release { look: @looks.size - 1 }),
  }
}

// Which of a watch's looks its guard began at.
pub spec data Release { look: Int }

// Every look since the release that found the condition untrue has been counted as a lapse.
spec fn misses_no_lapse(guard: Guard, release: Int, condition: Condition, looks: [Look]) -> Bool {
  guard is :off or every index in 0..looks.size {
    index < release
      or is_true(condition, looks[..index + 1])
      or guard.has_lapsed_by(looks[index].at)
  }
}

// A guard stays on, and a lapse is neither forgotten nor replaced by a later one.
pub spec fn carries_on(before: Guard, after: Guard) -> Bool {
  (before is :off) == (after is :off)
    and (if before is :lapsed(first, _) {
      after is :lapsed(kept, _) and kept == first
    } else {
      true
    })
    and every moment: Uptime {
      if before.has_lapsed_by(moment) { after.has_lapsed_by(moment) }
    }
}
