// Keeps a copy of the reports on disk, so that they outlast a restart.
//
// A report takes effect on the board first, so bad news doesn't wait for the disk. One task then
// saves whatever has changed, so the disk gets the changes in the board's order.
import tasks
import server/rules
import server/saved_state
import server/store
import ./board
import ./facts { Report, Uptime, uptime }
import ./ordering { Notice }

const retry_delay = 1s

// Both clocks, read together.
data Clocks { date: Moment, uptime: Uptime }

fn read_clocks() -> Clocks { Clocks { date: Clock.now(), uptime: uptime() } }

data SavedReport { value: Bool, time_left: Duration, saved: Clocks }

pub type Saved { reports: store.Table<Text, SavedReport> = store.Table() }
pub Saved is store.Tables

pub Saved is saved_state.Stored {
  fn rules(_before: Saved, _after: Saved, edit _tx: saved_state.Tx) {}
}

pub const database = saved_state.Database<Saved>.new()

// Either clock may say that less time has passed than really has: the date if it was set back, and
// the uptime if the machine restarted. So the one that says more is believed. If the date is
// before the save, the report's age can't be known, and it counts as expired.
fn SavedReport.restored(self, now: Clocks) -> Report {
  // A report that has expired by either clock doesn't come back.
  claim if result.is_current(now.uptime) {
    result.value == @value
      and now.date - @saved.date < @time_left
      and now.uptime - @saved.uptime < @time_left
  }

  if now.date < @saved.date { return Report { value: @value, expires: now.uptime } }
  by_uptime = if now.uptime >= @saved.uptime { now.uptime - @saved.uptime } else { now.uptime }
  age = max(now.date - @saved.date, by_uptime)
  Report { value: @value, expires: now.uptime + (@time_left - age) }
}

// Puts the saved reports on the board. They're then saved again, by this boot's clocks.
pub fn restore() {
  now = read_clocks()
  for (name, saved) in database.state().reports.all().to_list() {
    notice = Notice { report: saved.restored(now), sent: now.uptime, is_stamped: false }
    _ = board.change((state, tx) => state.report(edit tx, name, notice)) catch _ {
      panic("the board has room for all that it saved")
    }
  }
}

// Saves each change to the reports, until it's canceled.
pub fn keep_saving() {
  var is_failing = false
  while board.wait_for_unsaved() {
    unsaved = board.read(state => state.unsaved())
    save(unsaved.reports) catch e {
      if tasks.is_canceled() { return }
      if not is_failing {
        Log.line("holds: can't save reports, and will keep trying: {e}")
      }

      is_failing = true
      _ = tasks.sleep(retry_delay)
      continue
    }

    is_failing = false
    board.change((state, tx) => state.mark_saved(edit tx, unsaved.version))
  }
}

fn save(reports: [(Text, Report?)]) {
  now = read_clocks()
  database.change(rules.no_caller(), (state, _) => {
    for (name, latest) in reports {
      if latest is some(report) {
        time_left = report.expires - now.uptime
        state.reports.put(name, SavedReport { value: report.value, time_left, saved: now })
      } else {
        state.reports.remove(name)
      }
    }
  })
}
