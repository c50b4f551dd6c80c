// Keeps a copy of the reports on disk, so that they outlast a restart.
//
// A report takes effect on the board first, so bad news doesn't wait for the disk. One task then
// saves whatever has changed, so the disk gets the changes in the board's order.
import tasks
import server/rules
import server/saved_state
import server/store
import ./board
import ./facts { Report, Uptime, uptime }
import ./ordering { Notice, Withdrawal }

const retry_delay = 1s

// Both clocks, read together.
data Clocks { date: Moment, uptime: Uptime }

fn read_clocks() -> Clocks { Clocks { date: Clock.now(), uptime: uptime() } }

data SavedReport { value: Bool, time_left: Duration, saved: Clocks }

pub type Saved {
  reports: store.Table<Text, SavedReport> = store.Table(),
  withdrawn: store.Table<Text, ()> = store.Table(),  // the prefixes that were withdrawn lately
}

pub Saved is store.Tables

pub Saved is saved_state.Stored {
  fn rules(_before: Saved, _after: Saved, edit _tx: saved_state.Tx) {}
}

pub const database = saved_state.Database<Saved>.new()

fn SavedReport.new(report: Report, now: Clocks) -> SavedReport {
  SavedReport { value: report.value, time_left: report.expires - now.uptime, saved: now }
}

// Either clock may say that less time has passed than really has: the date if it was set back, and
// the uptime if the machine restarted. So the one that says more is believed. If the date is
// before the save, the report's age can't be known, and it counts as expired.
fn SavedReport.restored(self, now: Clocks) -> Report {
  // A report that has expired by either clock doesn't come back.
  claim if result.is_current(now.uptime) {
    result.value == @value
      and now.date - @saved.date < @time_left
      and now.uptime - @saved.uptime < @time_left
  }

  if now.date < @saved.date { return Report { value: @value, expires: now.uptime } }
  by_uptime = if now.uptime >= @saved.uptime { now.uptime - @saved.uptime } else { now.uptime }
  age = max(now.date - @saved.date, by_uptime)
  Report { value: @value, expires: now.uptime + (@time_left - age) }
}

// While neither clock is disturbed, a report comes back from the disk as it was.
pub proof fn a_restart_changes_nothing(report: Report, saved: Clocks, now: Clocks) {
  require 0s <= saved.uptime <= now.uptime < report.expires
  require now.date - saved.date == now.uptime - saved.uptime
  claim SavedReport(report, saved).restored(now) == report
}

// After a reboot, it has lost just the time that the date says has passed.
pub proof fn a_reboot_ages_it_by_the_date(report: Report, saved: Clocks, now: Clocks) {
  spec passed = now.date - saved.date

  require 0s <= saved.uptime, 0s <= now.uptime <= passed < report.expires - saved.uptime

  claim SavedReport(report, saved).restored(now).expires - now.uptime
    == report.expires - saved.uptime - passed
}

// Whatever the clocks did, it doesn't come back once its own lifetime is over by either of them.
pub proof fn saving_adds_no_time(report: Report, saved: Clocks, now: Clocks) {
  require 0s <= saved.uptime, 0s <= now.uptime
  claim if now.uptime < SavedReport(report, saved).restored(now).expires {
    now.uptime < report.expires and now.date - saved.date < report.expires - saved.uptime
  }
}

// Puts the saved reports on the board. They're then saved again, by this boot's clocks.
pub fn restore() {
  now = read_clocks()
  for (name, saved) in database.state().reports.all().to_list() {
    notice = Notice { report: saved.restored(now), sent: now.uptime, is_restored: true }
    _ = board.change((state, tx) => state.report(edit tx, name, notice)) catch _ {
      panic("the board has room for all that it saved")
    }
  }

  // The reports already show what these took, so they only have to keep older reports out.
  withdrawal = Withdrawal { sent: now.uptime, is_restored: true }
  for (prefix, _) in database.state().withdrawn.all().to_list() {
    board.change((state, tx) => state.remember(edit tx, prefix, withdrawal))
  }
}

// Saves each change to the reports, until it's canceled.
pub fn keep_saving() {
  // A version counts as saved only once all that had changed by then has been saved.
  claim before board.Board.mark_saved(_, _, version) {
    last board.unsaved returned asked
      and asked.version == version
      and last save(reports, is_withdrawn) returned _
      and reports == asked.reports
      and is_withdrawn == asked.is_withdrawn
  }

  var is_failing = false
  while board.wait_for_unsaved() {
    board.give_way()
    unsaved = board.unsaved()
    board.give_way()
    save(unsaved.reports, unsaved.is_withdrawn) catch e {
      if tasks.is_canceled() { return }
      if not is_failing {
        Log.line("holds: can't save reports, and will keep trying: {e}")
      }

      is_failing = true
      _ = tasks.sleep(retry_delay)
      continue
    }

    is_failing = false
    board.change((state, tx) => state.mark_saved(edit tx, unsaved.version))
  }
}

fn save(reports: Map<Text, Report?>, is_withdrawn: Map<Text, Bool>) {
  // The store returns from a change only once it's synced to disk.
  claim if succeeds {
    saved_state.Database.change returned _ and Saved.update called
  }

  claim before Saved.update(_, given, time) {
    identical(given, reports) and any read_clocks returned clocks { time == clocks }
  }

  now = read_clocks()
  database.change(rules.no_caller(), (state, _) => {
    state.update(reports, now)
    for prefix, is_kept in is_withdrawn {
      if is_kept { state.withdrawn.put(prefix, ()) } else { state.withdrawn.remove(prefix) }
    }
  })
}

fn Saved.update(edit self, reports: Map<Text, Report?>, now: Clocks) {
  claim every name: Text {
    @reports.row(name)
      == if reports.get(name) is some(latest) {
        latest.map(report => SavedReport(report, now))
      } else {
        (old @reports).row(name)
      }
  }

  for name, latest in reports {
    if latest is some(report) {
      @reports.put(name, SavedReport(report, now))
    } else {
      @reports.remove(name)
    }
  }
}
