// Decides what's known of a fact when another report of it arrives. Reports come over separate
// connections, so the last to arrive may not be the last that was sent.
import ./facts { Report, Uptime }
import ./protocol

// A report, with when it was sent. The disk doesn't keep SENT, so if it was restored from there,
// `sent` is when the daemon started, and it may really be older.
pub data Notice { report: Report, sent: Uptime, is_restored: Bool = false }

pub data Verdict {
  kept: Notice,
  is_accepted: Bool = true,   // If it isn't, the fact is now unknown.
  shows_lapse: Bool = false,  // The fact didn't hold throughout, whatever `kept` says of it now.
}

// /proc/uptime rounds down to a multiple of this.
const uptime_tick = 10ms

// Whether the stamps show that a report was sent after another, which may have been rounded down.
fn Notice.is_surely_after(self, other: Notice) -> Bool {
  claim if not @is_restored and @sent - other.sent >= 10ms { result }
  claim if result { not @is_restored and @sent > other.sent }

  may_be_rounded = other.sent % uptime_tick == 0s
  not @is_restored and @sent - other.sent >= if may_be_rounded { uptime_tick } else { 1us }
}

pub fn weigh(held: Notice?, arriving: Notice, now: Uptime) -> Verdict {
  spec is_fresh = arriving.is_restored or now - arriving.sent <= 5s
  spec is_latest = not (held is some(other) and other.sent > arriving.sent)

  // The latest report wins, whichever arrives first.
  claim if is_fresh and is_latest { result == Verdict { kept: arriving } }
  claim if is_fresh and held is some(other) and other.is_surely_after(arriving) {
    result.is_accepted and result.kept == other
  }

  // Older news never makes known what newer news didn't say, and never hides a lapse.
  claim if not is_latest and held is some(other) {
    result.kept.sent == other.sent
      and result.kept.is_restored == other.is_restored
      and says_no_more(result.kept.report, other.report)
  }

  claim if result.is_accepted and not is_latest and held is some(other) {
    result.shows_lapse
      == (arriving.report.value != other.report.value or arriving.report.expires <= other.sent)
  }

  // A report that may be the latest is never overruled.
  claim if result.is_accepted and not (held is some(other) and other.is_surely_after(arriving)) {
    says_no_more(result.kept.report, arriving.report)
  }

  // One that's over 5 s old isn't accepted, and one that isn't accepted leaves its fact unknown.
  claim if result.is_accepted { is_fresh } else { result.kept.report.expires <= now }

  newer: Notice? = if held is some(notice) and notice.sent > arriving.sent { notice } else { none }
  if not arriving.is_restored and protocol.is_stale(arriving.sent, now) {
    return rejected(newer else arriving, now)
  }

  var kept = newer else return Verdict { kept: arriving }
  agrees = kept.report.value == arriving.report.value
  if not kept.is_surely_after(arriving) {
    // Either may be the latest, so only what both say is known.
    if not agrees { return rejected(kept, now) }
    kept.report.expires = min(kept.report.expires, arriving.report.expires)
  }

  Verdict { kept, shows_lapse: not (agrees and arriving.report.is_current(kept.sent)) }
}

spec fn says_no_more(report: Report, than: Report) -> Bool {
  report.value == than.value and report.expires <= than.expires
}

fn rejected(latest: Notice, now: Uptime) -> Verdict {
  unknown = Report { ..latest.report, expires: min(latest.report.expires, now) }
  Verdict { kept: Notice { ..latest, report: unknown }, is_accepted: false }
}

// What's kept of a fact when a withdrawal arrives. That has no value of its own to disagree with.
pub fn Notice.after_withdrawal(self, sent: Uptime, now: Uptime) -> Notice {
  claim if @is_spared(sent, now) { result == self } else { result.report.expires <= max(sent, now) }

  report = Report { value: @report.value, expires: sent }
  weigh(self, Notice { report, sent }, now).kept
}

// A withdrawal that arrives in time spares a report that was surely sent after it.
pub spec fn Notice.is_spared(self, withdrawn_at: Uptime, now: Uptime) -> Bool {
  now - withdrawn_at <= 5s
    and not @is_restored
    and @sent - withdrawn_at >= if withdrawn_at % 10ms == 0s { 10ms } else { 1us }
}

// When a prefix was withdrawn. The fields are as a Notice's.
pub data Withdrawal { sent: Uptime, is_restored: Bool = false }

// What to weigh a report against, if its fact is under this withdrawal's prefix. The withdrawal is
// given the other value, so that a report which may be the later isn't told `ok` and then ignored.
pub fn Withdrawal.or_newer(self, held: Notice?, arriving: Report, now: Uptime) -> Notice {
  if held is some(notice) and (notice.report.is_current(now) or notice.sent > @sent) {
    return notice
  }

  report = Report { value: not arriving.value, expires: @sent }
  Notice { report, sent: @sent, is_restored: @is_restored }
}

// A report that has expired still has to be kept for as long as an older one could be believed.
pub fn Notice.can_be_dropped(self, now: Uptime) -> Bool {
  claim result == (@report.expires <= now and now - @sent > 5s)

  not @report.is_current(now) and protocol.is_stale(@sent, now)
}

// Two reports that arrive in time, and whose order is known, leave the same result either way.
pub proof fn order_of_arrival_is_ignored(first: Notice, second: Notice, now: Uptime) {
  require not first.is_restored, second.is_surely_after(first), now - 5s <= first.sent
  claim weigh(weigh(none, first, now).kept, second, now).kept == second
  claim weigh(weigh(none, second, now).kept, first, now).kept == second
}
