// What a waiter can ask for.
import ./meaning { Look, is_false, is_true, mentions }

// There's no case for `not`. `negated` moves it down to the facts, so that a condition only ever
// asks for a fact to be known and have some value. That's why a lapse can't make one true.
pub type Condition =
  | fact(name: Text, wanted: Bool)
  | at_least(count: Size, parts: List<Condition>)  // `all` and `any` are its two extremes.
  | held(part: Condition, period: Duration)

// The condition that is true when this one is known to be false. One with a holding period has
// none, since "hasn't held for long enough" would come true through a mere lapse.
pub fn Condition.negated(self) -> Condition? {
  claim if result is some(opposite) {
    every looks: List<Look> {
      if looks.last() is some(latest) { is_true(opposite, looks) == is_false(self, latest) }
    }
  }

  match self {
    :fact(name, wanted) => :fact(name, not wanted)
    :at_least(count, parts) => {
      var opposites = List<Condition>()
      for index, part in parts {
        invariant every looks: List<Look> {
          if looks.last() is some(latest) {
            opposites.count(each => is_true(each, looks))
              == parts[..index].count(each => is_false(each, latest))
          }
        }

        opposites.push(try part.negated())
      }

      :at_least(parts.size - count + 1, opposites)
    }
    :held(_, _) => none
  }
}

// The facts that it mentions, in order and with any repeats.
pub fn Condition.names(self) -> List<Text> {
  claim every name: Text { result.has(name) == mentions(self, name) }

  match self {
    :fact(name, _) => [name]
    :at_least(_, parts) => parts.flat_map(part => part.names())
    :held(part, _) => part.names()
  }
}
