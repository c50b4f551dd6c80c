// Finds the places in a condition that mention a fact, so that a report needn't visit the rest.
import ./conditions { Condition }
import ./meaning { mentions }

// For a list of conditions, this has the positions of those that mention each fact, and an index of
// each. A holding period has its part's index, and a fact has an empty one.
pub data Index { positions: Map<Text, List<Size>> = Map(), parts: List<Index> = [] }

pub fn Index.new(condition: Condition) -> Index {
  claim is_index_of(result, condition)

  match condition {
    :fact(_, _) => Index {}
    :at_least(_, parts) => {
      var indexes = List<Index>()
      for part in parts { indexes.push(Index(part)) }

      Index { positions: positions_in(parts), parts: indexes }
    }
    :held(part, _) => Index(part)
  }
}

fn positions_in(parts: [Condition]) -> Map<Text, List<Size>> {
  claim every name: Text { are_positions(result.get(name) else [], name, parts) }

  var positions = Map<Text, List<Size>>()
  for at, part in parts {
    invariant every name: Text {
      are_positions(positions.get(name) else [], name, parts[..at])
    }

    names = part.names()
    for done, name in names {
      invariant every each: Text {
        are_positions(
          positions.get(each) else [],
          each,
          parts[..if names[..done].has(each) { at + 1 } else { at }],
        )
      }

      edit found = positions.get_or_insert(name, [])
      if found.last() != at { found.push(at) }
    }
  }

  positions
}

pub fn Index.parts_with(self, name: Str) -> [Size] { @positions.get(name) else [] }

pub spec fn is_index_of(index: Index, condition: Condition) -> Bool {
  match condition {
    :fact(_, _) => true
    :at_least(_, parts) => index.parts.size == parts.size
      and (every at in 0..parts.size { is_index_of(index.parts[at], parts[at]) })
      and every name: Text {
        are_positions(index.positions.get(name) else [], name, parts)
      }
    :held(part, _) => is_index_of(index, part)
  }
}

// The positions include every part that mentions the fact, and none twice.
pub spec fn are_positions(found: [Size], name: Text, parts: [Condition]) -> Bool {
  (every at in 0..parts.size {
    if mentions(parts[at], name) { found.has(at) }
  })
    and every later in 0..found.size {
      found[later] < parts.size and every earlier in 0..later { found[earlier] < found[later] }
    }
}
