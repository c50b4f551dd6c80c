// A withdrawal takes all the facts under a prefix in one change to the board. Nothing else runs
// meanwhile, so it visits each fact once and each waiter once, and not each waiter for each fact.
part of board

// Weighs each known fact under the prefix against a report of 0s that was sent at `sent`.
pub fn Board.withdraw(edit self, edit tx: Tx, prefix: Str, sent: Uptime) -> Receipt {
  require sent <= @now

  // Every fact under the prefix is unknown afterward, unless its report is the newer.
  claim every name: Text {
    if name.starts_with(prefix)
        and (old @notices).get(name) is some(before)
        and not before.is_spared(sent, @now) {
      not is_known_in(@notices, name, @now)
    } else {
      @notices.get(name) == (old @notices).get(name)
    }
  }

  // Whatever the stamps say, it touches no other fact, makes nothing known, and takes no time.
  claim every name: Text {
    name.starts_with(prefix) or @notices.get(name) == (old @notices).get(name)
  }

  claim @now == old @now and every name: Text {
    if is_known_in(@notices, name, @now) { @notices.get(name) == (old @notices).get(name) }
  }

  claim @withdrawn.get(prefix) is some(withdrawal) and withdrawal.sent >= sent
  claim if @now - sent <= 5s { result.fate is :accepted } else { result.fate is :too_late }
  claim result.version == @version and @version > old @version

  names = known_under(@notices, prefix, @now)
  ids = waiters_under(@waiters, prefix)
  @remember(edit tx, prefix, Withdrawal { sent })
  @mark_each_changed(edit tx, names)
  count = withdraw_each(edit @notices, names, sent, @now)
  for done, id in ids {
    invariant every each: WaiterId { @waiters.has(each) == (old @waiters).has(each) }
    invariant every each: WaiterId {
      if @waiters.get(each) is some(after) and (old @waiters).get(each) is some(before) {
        if ids[..done].has(each) {
          has_heard_withdrawal(before, after, prefix, @notices)
            and is_on_time(after.watch, @up_since, @now)
        } else {
          identical(after, before)
        }
      }
    }

    @waiters.at_to_edit(id).hear_withdrawal(prefix, sent, @notices, @up_since, @now)
    tx.wake_all(news_for(id))
  }

  fate: Fate = if protocol.is_stale(sent, @now) { :too_late } else { :accepted }
  Receipt { kind: :withdrawal(count), fate, version: @version }
}

fn known_under(notices: Table<Text, Notice>, prefix: Str, now: Uptime) -> List<Text> {
  claim every name: Text {
    result.has(name) == (name.starts_with(prefix) and is_known_in(notices, name, now))
  }

  notices.keys_where((name, notice) => notice.report.is_current(now) and name.starts_with(prefix))
}

fn Board.mark_each_changed(edit self, edit tx: Tx, names: [Text]) {
  claim identical(self, Board {
    ..old self,
    version: @version,
    changed: @changed,
    unlisted: @unlisted,
  })

  claim every name in names {
    @unlisted.has(name) and @changed.get(name) is some(version) and version > old @version
  }

  for name in names { @mark_changed(edit tx, name) }
}

fn waiters_under(waiters: Table<WaiterId, Waiter>, prefix: Str) -> List<WaiterId> {
  claim every id: WaiterId {
    every name: Text {
      if waiters.get(id) is some(waiter) and waiter.names.has(name) and name.starts_with(prefix) {
        result.has(id)
      }
    }
  }

  waiters.keys_where((_, waiter) => waiter.names.any(name => name.starts_with(prefix)))
}

// Returns how many of these facts are now unknown.
fn withdraw_each(
  edit notices: Table<Text, Notice>,
  names: [Text],
  sent: Uptime,
  now: Uptime,
) -> Size {
  proved require sent <= now
  claim every name: Text {
    if names.has(name)
        and (old notices).get(name) is some(before)
        and not before.is_spared(sent, now) {
      notices.has(name) and not is_known_in(notices, name, now)
    } else {
      notices.get(name) == (old notices).get(name)
    }
  }

  var count = 0
  for name in names {
    kept = notices.at(name).after_withdrawal(sent, now)
    notices.put(name, kept)
    if not kept.report.is_current(now) { count += 1 }
  }

  count
}

// `notices` is what the withdrawal has left. A fact under the prefix that's still known was
// reported after the withdrawal was sent, so it lapsed in between.
fn Waiter.hear_withdrawal(
  edit self,
  prefix: Str,
  sent: Uptime,
  notices: Table<Text, Notice>,
  up_since: Uptime,
  now: Uptime,
) {
  claim has_heard_withdrawal(old self, self, prefix, notices)
  claim if is_on_time(old @watch, up_since, now) { is_on_time(@watch, up_since, now) }

  var gone = Map<Text, Report>(), spared = Map<Text, Notice>()
  for name in @names.value {
    invariant every each: Text {
      if @names.has(each)
          and not _rest.has(each)
          and each.starts_with(prefix)
          and notices.get(each) is some(kept) {
        if now < kept.report.expires {
          spared.get(each) == kept
        } else {
          gone.get(each) == kept.report and not spared.has(each)
        }
      } else {
        not gone.has(each) and not spared.has(each)
      }
    }

    if name.starts_with(prefix) and notices.get(name) is some(notice) {
      if notice.report.is_current(now) { spared[name] = notice } else { gone[name] = notice.report }
    }
  }

  @watch.advance(up_since, now)
  @watch.hear_together(gone)
  hear_each(edit @watch, spared, is_past: true)
  @watch.allow_for(LateNews { name: prefix, sent, is_prefix: true })
  hear_each(edit @watch, spared, is_past: false)
  @has_news = true
}

// With `is_past`, the facts are unknown, as they were just before these reports were sent.
fn hear_each(edit watching: Watch, notices: Map<Text, Notice>, is_past: Bool) {
  claim goes_on(old watching, watching)
  claim every name: Text {
    if notices.get(name) is some(notice) {
      is_past or watching.reports.get(name) == notice.report
    } else {
      watching.reports.get(name) == (old watching).reports.get(name)
    }
  }

  for name, notice in notices {
    report = if is_past { Report { ..notice.report, expires: watching.now } } else { notice.report }
    watching.hear(name, report, notice.sent, is_past)
  }
}

// A report that was sent before a withdrawal may still be unread, and be its fact's first.
pub fn Board.remember(edit self, edit tx: Tx, prefix: Str, withdrawal: Withdrawal) {
  require withdrawal.sent <= @now

  @mark_prefix_changed(edit tx, prefix)
  if @withdrawn.get(prefix) is some(other) and other.sent > withdrawal.sent { return }
  @withdrawn.put(prefix, withdrawal)
}

// The latest that has been said of a fact, by a report of it or by a withdrawal.
fn Board.last_word(self, name: Str, arriving: Report) -> Notice? {
  claim if result != @notices.get(name) {
    not is_known_in(@notices, name, @now) and any prefix: Text {
      name.starts_with(prefix)
        and @withdrawn.get(prefix) is some(withdrawal)
        and result?.sent == withdrawal.sent
    }
  }

  claim if @notices.get(name) is some(held) { result is some(word) and word.sent >= held.sent }

  withdrawal = latest_withdrawal(@withdrawn, name) else return @notices.get(name)
  withdrawal.or_newer(@notices.get(name), arriving, @now)
}

fn latest_withdrawal(withdrawn: Table<Text, Withdrawal>, name: Str) -> Withdrawal? {
  claim every prefix: Text {
    if prefix.ends_with("/")
        and name.starts_with(prefix)
        and withdrawn.get(prefix) is some(withdrawal) {
      result is some(found) and found.sent >= withdrawal.sent
    }
  }

  claim result is none
    or any prefix: Text { name.starts_with(prefix) and withdrawn.get(prefix) == result }

  var latest: Withdrawal? = none
  for at, byte in name.bytes {
    if byte != '/' { continue }
    withdrawal = withdrawn.get(name[..at + 1]) else continue
    if not (latest is some(other) and other.sent > withdrawal.sent) { latest = withdrawal }
  }

  latest
}
