// What it means for a fact to be in a waiter's way. None of this runs. watch.stet is proved against
// it.
import ./conditions { Condition }
import ./meaning { Look, is_known, is_true, mentions, true_since }
import ./watch { Blocker }

// A fact is in the way if it isn't as the condition wants, or is being held, and no part of the
// condition around that place is true already.
pub spec fn blocks(blocker: Blocker, condition: Condition, looks: [Look]) -> Bool {
  latest = looks.last() else return false
  not is_true(condition, looks) and match condition {
    :fact(name, wanted) => blocker.name == name
      and if is_known(latest, name, not wanted) {
        blocker.reason is :reported(value) and value != wanted
      } else {
        blocker.reason is :unknown
      }
    :at_least(_, parts) => any part in parts { blocks(blocker, part, looks) }
    :held(part, period) => if true_since(part, looks) is some(since) {
      blocker.reason is :holding(until)
        and until == since + period
        and supports(blocker.name, part, looks)
    } else {
      blocks(blocker, part, looks)
    }
  }
}

// Whether a fact is one of those that make a condition true.
pub spec fn supports(name: Text, condition: Condition, looks: [Look]) -> Bool {
  is_true(condition, looks) and match condition {
    :fact(own_name, _) => own_name == name
    :at_least(_, parts) => any part in parts { supports(name, part, looks) }
    :held(part, _) => supports(name, part, looks)
  }
}

// The harm that must never happen, however the rules above are worded.

// A waiter is never told of a fact that it didn't ask about, or given a wrong state for one.
pub proof fn nothing_is_misreported(blocker: Blocker, condition: Condition, looks: [Look]) {
  claim if blocks(blocker, condition, looks) {
    mentions(condition, blocker.name) and is_accurate(blocker, looks[looks.size - 1])
  }

  match condition {
    :fact(_, _) => {}
    :at_least(_, parts) => {
      prove every part in parts {
        if blocks(blocker, part, looks) {
          mentions(part, blocker.name) and is_accurate(blocker, looks[looks.size - 1])
        }
      } by {
        nothing_is_misreported(blocker, part, looks)
      }
    }
    :held(part, _) => {
      nothing_is_misreported(blocker, part, looks)
      a_supporter_is_known(blocker.name, part, looks)
    }
  }
}

pub spec fn is_accurate(blocker: Blocker, look: Look) -> Bool {
  match blocker.reason {
    :unknown => not has_value(look, blocker.name)
    :reported(value) => is_known(look, blocker.name, value)
    :holding(_) => has_value(look, blocker.name)
  }
}

pub spec fn has_value(look: Look, name: Text) -> Bool {
  is_known(look, name, true) or is_known(look, name, false)
}

proof fn a_supporter_is_known(name: Text, condition: Condition, looks: [Look]) {
  claim if supports(name, condition, looks) {
    mentions(condition, name) and has_value(looks[looks.size - 1], name)
  }

  match condition {
    :fact(_, _) => {}
    :at_least(_, parts) => {
      prove every part in parts {
        if supports(name, part, looks) {
          mentions(part, name) and has_value(looks[looks.size - 1], name)
        }
      } by {
        a_supporter_is_known(name, part, looks)
      }
    }
    :held(part, _) => a_supporter_is_known(name, part, looks)
  }
}

// A waiter never has to chase a fact that it wasn't told of. If putting some facts right would
// satisfy its condition, so would putting right the ones that are listed as unknown or wrong.
pub proof fn nothing_is_left_out(
  condition: Condition,
  looks: [Look],
  listed: [Text],
  others: [Text],
) {
  require looks.size > 0
  require every blocker: Blocker {
    if blocks(blocker, condition, looks) and blocker.reason is not :holding(_) {
      listed.has(blocker.name)
    }
  }

  spec latest = looks[looks.size - 1]

  claim if would_hold(condition, latest, others) { would_hold(condition, latest, listed) }

  what_is_true_would_hold(condition, looks, listed)
  if is_true(condition, looks) { return }
  match condition {
    :fact(name, wanted) => {
      prove blocks(Blocker { name, reason: :unknown }, condition, looks)
        or blocks(Blocker { name, reason: :reported(not wanted) }, condition, looks)
    }
    :at_least(_, parts) => {
      prove every part in parts {
        if would_hold(part, latest, others) { would_hold(part, latest, listed) }
      } by {
        nothing_is_left_out(part, looks, listed, others)
      }
    }
    :held(part, _) => if is_true(part, looks) {
      what_is_true_would_hold(part, looks, listed)
    } else {
      nothing_is_left_out(part, looks, listed, others)
    }
  }
}

// Whether only holding periods would be left, if these facts were as the condition wants them.
pub spec fn would_hold(condition: Condition, look: Look, granted: [Text]) -> Bool {
  match condition {
    :fact(name, wanted) => granted.has(name) or is_known(look, name, wanted)
    :at_least(count, parts) => parts.count(part => would_hold(part, look, granted)) >= count
    :held(part, _) => would_hold(part, look, granted)
  }
}

proof fn what_is_true_would_hold(condition: Condition, looks: [Look], granted: [Text]) {
  claim if is_true(condition, looks) { would_hold(condition, looks[looks.size - 1], granted) }

  match condition {
    :fact(_, _) => {}
    :at_least(_, parts) => {
      prove every part in parts {
        if is_true(part, looks) { would_hold(part, looks[looks.size - 1], granted) }
      } by {
        what_is_true_would_hold(part, looks, granted)
      }
    }
    :held(part, _) => what_is_true_would_hold(part, looks, granted)
  }
}
