// A report takes effect when it's read, but has been true since it was sent. In between, a holding
// period may have rested on the fact's old value until another fact took over, which hides a gap.
part of watch

// News that may contradict what a watch believed of a fact, or of all the facts under a prefix.
pub data LateNews { name: Str, sent: Uptime, is_prefix: Bool = false }

fn LateNews.is_about(self, name: Str) -> Bool {
  if @is_prefix { name.starts_with(@name) } else { name == @name }
}

// The positions of the parts that mention a fact that it's about, with none twice.
fn LateNews.parts_in(self, index: Index) -> List<Size> {
  if not @is_prefix { return index.parts_with(@name) }
  var found = Set<Size>()
  for name, positions in index.positions {
    if @is_about(name) { found.extend(positions) }
  }

  found.keys()
}

// The facts that took over too late to be sure of keeping a holding period going.
fn LateNews.latecomers(self, condition: Condition, index: Index, progress: Progress) -> List<Text> {
  match condition {
    :fact(_, _) => []
    :at_least(_, parts) => {
      var names = List<Text>()
      for at in @parts_in(index) {
        names += @latecomers(parts[at], index.parts[at], progress.parts[at])
      }

      names
    }
    :held(part, _) =>
      @in_run(part, index, progress.parts[0]) + @latecomers(part, index, progress.parts[0])
  }
}

// The latecomers to the run in which this condition has seemed to be true.
fn LateNews.in_run(self, condition: Condition, index: Index, progress: Progress) -> List<Text> {
  since = progress.since else return []
  names = @newer_than(max(since, @sent), condition, index, progress)
  if names.is_empty() or condition.names().any(name => @is_about(name)) { names } else { [] }
}

// This is empty if enough of what makes a condition true has stood since `moment`. Otherwise it has
// the facts that came later, and the condition would be false without them.
fn LateNews.newer_than(
  self,
  moment: Uptime,
  condition: Condition,
  index: Index,
  progress: Progress,
) -> List<Text> {
  since = progress.since else return []
  if @has_plainly_stood(progress, moment) { return [] }
  match condition {
    :fact(name, _) => [name]
    :at_least(count, parts) => {
      // The news can't cast doubt on a holding period that doesn't mention its fact.
      early = progress.parts.count(part => part.is_in_place_by(moment))
      doubtful = @parts_in(index).count(at => {
        progress.parts[at].is_in_place_by(moment)
          and not @has_plainly_stood(progress.parts[at], moment)
      })

      if early - doubtful >= count { return [] }

      var names = List<Text>(), standing = 0
      for at, part in parts {
        newer = @newer_than(moment, part, index.parts[at], progress.parts[at])
        if newer.is_empty() and progress.parts[at].since is not none { standing += 1 }
        names += newer
      }

      if standing >= count { [] } else { names }
    }
    :held(part, _) => if since > moment {
      part.names()
    } else {
      @in_run(part, index, progress.parts[0])
    }
  }
}

// Whether a condition is true and has no latecomers, judged without a look at its parts. A holding
// period among those may have begun before `moment`, so they have to predate the news itself.
fn LateNews.has_plainly_stood(self, progress: Progress, moment: Uptime) -> Bool {
  progress.is_in_place_by(if progress.parts.is_empty() { moment } else { @sent })
}

fn Progress.is_in_place_by(self, moment: Uptime) -> Bool {
  @since is not none and @last_takeover <= moment
}
