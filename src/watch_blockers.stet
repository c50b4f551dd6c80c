// Finds the facts that are in a waiter's way. in_the_way.stet says what that means.
part of watch

// A fact that is in a waiter's way.
pub data Blocker { name: Text, reason: Reason }

pub type Reason =
  | unknown                 // It has expired, or was never reported.
  | reported(Bool)          // It has this value, and the condition wants the other.
  | holding(until: Uptime)  // It's as it should be, but a holding period isn't over.

// The facts that are in the way, in the order that the condition names them. A part that's already
// true contributes none, so the rest of a satisfied `any` or `at least` is left out.
pub fn Watch.blockers(self) -> List<Blocker> {
  claim every blocker: Blocker { result.has(blocker) == blocks(blocker, @condition, @looks) }

  blockers_of(@condition, @progress, @reports, @now, @looks)
}

spec fn ends_with(looks: [Look], reports: Map<Text, Report>, now: Uptime) -> Bool {
  looks.last() is some(latest) and latest.at == now and identical(latest.reports, reports)
}

fn blockers_of(
  condition: Condition,
  progress: Progress,
  reports: Map<Text, Report>,
  now: Uptime,
  looks: ProofOnly<List<Look>>,
) -> List<Blocker> {
  proved require describes(progress, condition, looks), ends_with(looks, reports, now)
  claim every blocker: Blocker { result.has(blocker) == blocks(blocker, condition, looks) }

  Set.of(blockers_in(condition, progress, reports, now, looks)).keys()
}

fn blockers_in(
  condition: Condition,
  progress: Progress,
  reports: Map<Text, Report>,
  now: Uptime,
  looks: ProofOnly<List<Look>>,
) -> List<Blocker> {
  proved require describes(progress, condition, looks), ends_with(looks, reports, now)
  claim every blocker: Blocker { result.has(blocker) == blocks(blocker, condition, looks) }

  if progress.since is not none { return [] }
  match condition {
    :fact(name, _) => {
      if reports.get(name) is some(report) and report.is_current(now) {
        [Blocker { name, reason: :reported(report.value) }]
      } else {
        [Blocker { name, reason: :unknown }]
      }
    }
    :at_least(_, parts) => {
      var blockers = List<Blocker>()
      for index, part in parts {
        invariant every blocker: Blocker {
          blockers.has(blocker) == any done in parts[..index] { blocks(blocker, done, looks) }
        }

        blockers += blockers_in(part, progress.parts[index], reports, now, looks)
      }

      blockers
    }
    :held(part, period) => {
      inner = progress.parts[0]
      since = inner.since else return blockers_in(part, inner, reports, now, looks)
      supporters(part, inner, looks).map(name => Blocker { name, reason: :holding(since + period) })
    }
  }
}

// The facts that make a condition true, or none at all if it isn't.
fn supporters(
  condition: Condition,
  progress: Progress,
  looks: ProofOnly<List<Look>>,
) -> List<Text> {
  proved require describes(progress, condition, looks)
  claim every name: Text { result.has(name) == supports(name, condition, looks) }

  if progress.since is none { return [] }
  match condition {
    :fact(name, _) => [name]
    :at_least(_, parts) => {
      var names = List<Text>()
      for index, part in parts {
        invariant every name: Text {
          names.has(name) == any done in parts[..index] { supports(name, done, looks) }
        }

        names += supporters(part, progress.parts[index], looks)
      }

      names
    }
    :held(part, _) => supporters(part, progress.parts[0], looks)
  }
}
