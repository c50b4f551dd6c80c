// How a report changes its fact, and reaches those who wait on it.
part of board

const max_facts = 100_000

// Takes in a report of a fact. Every watch hears of it here, and not when its waiter's task next
// runs, by which time a second report could have hidden a lapse.
pub fn Board.report(edit self, edit tx: Tx, name: Str, notice: Notice) -> Receipt {
  spec weighed = ordering.weigh((old self).last_word(name, notice.report), notice, old @now)
  claim fails == ((old @notices).size() >= 100_000 and not (old @notices).has(name))
  claim if succeeds {
    @notices.get(name) == weighed.kept and (result.fate is :accepted) == weighed.is_accepted
  }

  claim every other: Text {
    other == name or @notices.get(other) == (old @notices).get(other)
  }

  // A report that was sent before a withdrawal of its prefix doesn't undo it.
  claim every prefix: Text {
    if prefix.ends_with("/")
        and name.starts_with(prefix)
        and @withdrawn.get(prefix) is some(withdrawal)
        and notice.sent < withdrawal.sent {
      is_known_in(old @notices, name, @now) or not is_known_in(@notices, name, @now)
    }
  }

  // The receipt is for a version that no earlier save can have had.
  claim if succeeds {
    result.version > old @version and @changed.get(name) == result.version
  }

  // Each waiter whose condition has this fact hears of it, and no other is touched.
  claim every id: WaiterId {
    if succeeds and (old @waiters).get(id) is some(before) {
      @waiters.get(id) is some(after)
        and if before.names.has(name) {
          has_heard(before, after, name, weighed)
        } else {
          identical(after, before)
        }
    }
  }

  if @notices.size() >= max_facts and not @notices.has(name) {
    fail Refusal { reason: "there are already {max_facts} facts" }
  }

  verdict = ordering.weigh(@last_word(name, notice.report), notice, @now)
  if @report_of(name)?.value == (not verdict.kept.report.value) { @flipped.put(name, notice.sent) }

  // A report that was overtaken is only a renewal, unless it shows a lapse or an earlier flip.
  rewrites_past = verdict.shows_lapse
    or @flipped.get(name) is some(flip) and notice.sent < min(flip, verdict.kept.sent)
  ids = waiters_on(@waiters, name)
  @mark_changed(edit tx, name)
  @notices.put(name, verdict.kept)
  if not ids.is_empty() {
    @next_expiry = min(@next_expiry, verdict.kept.report.next_expiry(@now))
  }

  for done, id in ids {
    invariant every each: WaiterId { @waiters.has(each) == (old @waiters).has(each) }
    invariant every each: WaiterId {
      if @waiters.get(each) is some(after) and (old @waiters).get(each) is some(before) {
        if ids[..done].has(each) {
          has_heard(before, after, name, verdict) and is_on_time(after.watch, @up_since, @now)
        } else {
          identical(after, before)
        }
      }
    }

    @waiters.at_to_edit(id).hear(name, notice.sent, verdict, rewrites_past, @up_since, @now)
    tx.wake_all(news_for(id))
  }

  prove every id: WaiterId {
    if @waiters.get(id) is some(after) {
      (old @waiters).get(id) is some(before)
        and if before.names.has(name) {
          has_heard(before, after, name, verdict)
        } else {
          identical(after, before)
        }
    }
  }

  prove every other: Text {
    other == name or @notices.get(other) == (old @notices).get(other)
  }

  prove @notices.get(name) == verdict.kept

  is_late = protocol.is_stale(notice.sent, @now)
  fate: Fate = if verdict.is_accepted {
    :accepted
  } else if is_late {
    :too_late
  } else {
    :unordered
  }

  Receipt { kind: :report, fate, version: @version }
}

fn waiters_on(waiters: Table<WaiterId, Waiter>, name: Str) -> List<WaiterId> {
  claim every id: WaiterId {
    if waiters.get(id) is some(waiter) and waiter.names.has(name) { result.has(id) }
  }

  claim every id in result { waiters.get(id) is some(waiter) and waiter.names.has(name) }

  waiters.keys_where((_, waiter) => waiter.names.has(name))
}

fn Waiter.hear(
  edit self,
  name: Str,
  sent: Uptime,
  verdict: Verdict,
  rewrites_past: Bool,
  up_since: Uptime,
  now: Uptime,
) {
  claim has_heard(old self, self, name, verdict)
  claim if is_on_time(old @watch, up_since, now) { is_on_time(@watch, up_since, now) }

  report = verdict.kept.report
  @watch.advance(up_since, now)
  takes_nothing_away = not rewrites_past
    and report.is_current(now)
    and @watch.reports.get(name)?.value != (not report.value)
  first = if verdict.shows_lapse { Report { ..report, expires: now } } else { report }
  is_past = verdict.shows_lapse and report.is_current(now)
  @watch.hear(name, first, verdict.kept.sent, is_past)
  if not takes_nothing_away { @watch.allow_for(LateNews { name, sent }) }
  if verdict.shows_lapse { @watch.hear(name, report, verdict.kept.sent) }
  @has_news = true
}
