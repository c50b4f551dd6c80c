// Decides what's known of a fact when another report of it arrives. Reports come over separate
// connections, so the last to arrive may not be the last that was sent.
import ./facts { Report, Uptime }
import ./protocol

// A report, with when it was sent. If its sender didn't stamp it, or it was read from disk, `sent`
// is when the daemon got it, and it may really be older.
pub data Notice { report: Report, sent: Uptime, is_stamped: Bool }

pub data Verdict {
  kept: Notice,
  is_accepted: Bool = true,   // If it isn't, the fact is now unknown.
  shows_lapse: Bool = false,  // The fact didn't hold throughout, whatever `kept` says of it now.
}

pub fn weigh(held: Notice?, arriving: Notice, now: Uptime) -> Verdict {
  newer: Notice? = if held is some(notice) and notice.sent > arriving.sent { notice } else { none }
  if arriving.is_stamped and protocol.is_stale(arriving.sent, now) {
    return too_late(newer else arriving, now)
  }

  var kept = newer else return Verdict { kept: arriving }
  agrees = kept.report.value == arriving.report.value
  if not kept.is_stamped {
    // Either may be the latest, so only what both say is known.
    if not agrees { return too_late(kept, now) }
    kept.report.expires = min(kept.report.expires, arriving.report.expires)
  }

  Verdict { kept, shows_lapse: not (agrees and arriving.report.is_current(kept.sent)) }
}

fn too_late(latest: Notice, now: Uptime) -> Verdict {
  unknown = Report { ..latest.report, expires: min(latest.report.expires, now) }
  Verdict { kept: Notice { ..latest, report: unknown }, is_accepted: false }
}

// A report that has expired still has to be kept for as long as an older one could be believed.
pub fn Notice.can_be_dropped(self, now: Uptime) -> Bool {
  not @report.is_current(now) and protocol.is_stale(@sent, now)
}
