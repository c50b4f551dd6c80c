// The queue of changes that storage.stet has yet to save.
part of board

const report_changed = tasks.Notify.new()
const report_saved = tasks.Notify.new()

// Counts the changes to the reports.
pub type Version = Int

fn Board.mark_changed(edit self, edit tx: Tx, name: Str) {
  @version += 1
  @changed.put(name, @version)
  @unlisted.put(name, ())
  tx.wake_all(report_changed)
}

fn Board.mark_prefix_changed(edit self, edit tx: Tx, prefix: Str) {
  @version += 1
  @changed_prefixes.put(prefix, @version)
  tx.wake_all(report_changed)
}

// What the disk needs to be as of `version`. A fact with no report has been dropped.
pub data Unsaved { reports: Map<Text, Report?>, is_withdrawn: Map<Text, Bool>, version: Version }

pub fn unsaved() -> Unsaved { read(board => board.unsaved()) }

fn Board.unsaved(self) -> Unsaved {
  claim result.version == @version
  claim every name: Text {
    if result.reports.get(name) is some(latest) {
      latest == @notices.get(name)?.report
    } else {
      not @changed.has(name)
    }
  }

  var reports = Map<Text, Report?>()
  names = @changed.keys()
  prove every name: Text {
    if @changed.has(name) { names.has(name) }
  }

  for done, name in names {
    invariant every each: Text {
      if reports.get(each) is some(latest) {
        latest == @notices.get(each)?.report
      } else {
        not names[..done].has(each)
      }
    }

    reports[name] = @report_of(name)
  }

  is_withdrawn = Map.of(@changed_prefixes.keys(), prefix => (prefix, @withdrawn.has(prefix)))
  Unsaved { reports, is_withdrawn, version: @version }
}

pub fn Board.mark_saved(edit self, edit tx: Tx, version: Version) {
  claim @saved_version == version

  for name in @changed.keys() {
    invariant every each: Text {
      if (old @changed).get(each) is some(owed) and owed > version { @changed.get(each) == owed }
    }

    if @changed.at(name) <= version { @changed.remove(name) }
  }

  @changed_prefixes.retain((_, owed) => owed > version)
  @saved_version = version
  tx.wake_all(report_saved)
}

// Returns false if it's canceled first.
pub fn wait_for_unsaved() -> Bool {
  report_changed.wait_until(forever, () => read(board => board.saved_version < board.version))
}

// Returns the version that's on disk, which is less than `version` if the time ran out first.
pub fn wait_until_saved(version: Version, timeout: Duration) -> Version {
  _ = report_saved.wait_until(timeout, () => read(board => board.saved_version >= version))
  read(board => board.saved_version)
}
