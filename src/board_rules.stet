// The terms that the board's claims use. None of this runs.
part of board

// A watch isn't ahead of the board. If it has looked since the last downtime, it has forgotten all
// that came before.
spec fn is_on_time(watch: Watch, up_since: Uptime, now: Uptime) -> Bool {
  watch.now <= now and (watch.now < up_since or watch.looks[0].at >= up_since)
}

// A watch may keep an expired report that the board has dropped.
spec fn is_copy(watched: Report?, original: Notice?, now: Uptime) -> Bool {
  if original is some(notice) { return watched == notice.report }
  if watched is some(report) { report.expires <= now } else { true }
}

// Whether these reports satisfy a condition at this moment, leaving aside its holding periods.
spec fn is_satisfied(condition: Condition, notices: Table<Text, Notice>, now: Uptime) -> Bool {
  match condition {
    :fact(name, wanted) => notices.get(name) is some(notice)
      and notice.report.value == wanted
      and now < notice.report.expires
    :at_least(count, parts) => parts.count(part => is_satisfied(part, notices, now)) >= count
    :held(part, _) => is_satisfied(part, notices, now)
  }
}

proof fn copies_agree(condition: Condition, look: Look, notices: Table<Text, Notice>) {
  require every name: Text {
    if mentions(condition, name) { is_copy(look.reports.get(name), notices.get(name), look.at) }
  }

  claim holds_at_once(condition, look) == is_satisfied(condition, notices, look.at)

  match condition {
    :fact(name, _) => prove mentions(condition, name)
    :at_least(_, parts) => {
      prove every part in parts {
        holds_at_once(part, look) == is_satisfied(part, notices, look.at)
      } by {
        copies_agree(part, look, notices)
      }
    }
    :held(part, _) => copies_agree(part, look, notices)
  }
}

spec fn has_heard(before: Waiter, after: Waiter, name: Text, verdict: Verdict) -> Bool {
  after.has_news
    and (not verdict.shows_lapse or has_just_lapsed(after.watch.looks, name))
    and identical(after.names, before.names)
    and watch.carries_on(before.watch.guard, after.watch.guard)
    and after.watch.reports.get(name) == verdict.kept.report
    and every other: Text {
      other == name or after.watch.reports.get(other) == before.watch.reports.get(other)
    }
}

spec fn is_known_in(notices: Table<Text, Notice>, name: Text, now: Uptime) -> Bool {
  notices.get(name) is some(notice) and now < notice.report.expires
}

// The watch has only taken more looks, all at the same moment.
spec fn goes_on(before: Watch, after: Watch) -> Bool {
  after.now == before.now
    and after.looks[0].at == before.looks[0].at
    and after.condition.value == before.condition.value
    and watch.carries_on(before.guard, after.guard)
}

spec fn has_heard_withdrawal(
  before: Waiter,
  after: Waiter,
  prefix: Text,
  notices: Table<Text, Notice>,
) -> Bool {
  after.has_news
    and identical(after.names, before.names)
    and watch.carries_on(before.watch.guard, after.watch.guard)
    and every name: Text {
      if before.names.has(name) and name.starts_with(prefix) and notices.get(name) is some(notice) {
        after.watch.reports.get(name) == notice.report
      } else {
        after.watch.reports.get(name) == before.watch.reports.get(name)
      }
    }
}

// The fact was unknown at the look before the last.
spec fn has_just_lapsed(looks: [Look], name: Text) -> Bool {
  looks.get(looks.size - 2) is some(look)
    and not is_known(look, name, true)
    and not is_known(look, name, false)
}

// A guard's condition was true at every look from its release until this moment.
spec fn has_held_until(watch: Watch, moment: Uptime) -> Bool {
  not watch.guard.has_lapsed_by(moment) and every index in 0..watch.looks.size {
    index < watch.release.look
      or watch.looks[index].at > moment
      or is_true(watch.condition, watch.looks[..index + 1])
  }
}

// The only reports that are gone have expired, and were sent over 5 s ago.
spec fn has_only_dropped(
  before: Table<Text, Notice>,
  after: Table<Text, Notice>,
  now: Uptime,
) -> Bool {
  every name: Text {
    after.get(name) == before.get(name)
      or not after.has(name)
        and before.get(name) is some(notice)
        and notice.report.expires <= now
        and now - notice.sent > 5s
  }
}

spec fn loses_no_change(before: Board, after: Board) -> Bool {
  after.version >= before.version and every name: Text {
    if after.notices.get(name) != before.notices.get(name) {
      after.changed.get(name) is some(version) and version > before.version
    } else if before.changed.get(name) is some(owed) and owed > after.saved_version {
      after.changed.get(name) is some(version) and (version == owed or version > before.version)
    } else {
      true
    }
  }
}

spec fn owes_roster_each_change(before: Board, after: Board) -> Bool {
  every name: Text {
    if before.unlisted.has(name) or after.notices.get(name) != before.notices.get(name) {
      after.unlisted.has(name)
    }
  }
}
