// The facts in the order of their names, for listings. A roster never changes, and shares its names
// and its untouched pages with the next. So each listing can keep its own for as long as its client
// takes to read it.
import ./facts { Report }

const max_page_size = 256

pub data Entry { name: Frozen<Text>, report: Report }
pub type Page = Frozen<List<Entry>>

// A fact's latest report, or none if it has been dropped.
pub data Change { name: Text, report: Report? }

// No page is empty.
pub type Roster { pub readonly pages: Frozen<List<Page>> }

pub fn Roster.new() -> Roster { Roster { pages: Frozen.of(List<Page>()) } }

// The changes have to be in the order of their names, with no name twice.
pub fn Roster.updated(self, changes: [Change]) -> Roster {
  if changes.is_empty() { return self }
  if @pages.is_empty() {
    return Roster { pages: Frozen.of(paginate(merge([], changes))) }
  }

  var pages = List<Page>(), rest = changes
  for index, page in @pages.value {
    count = if @pages.get(index + 1) is some(next) {
      rest.partition_point(change => change.name < next[0].name.value)
    } else {
      rest.size
    }

    if count == 0 { pages.push(page) } else { pages += paginate(merge(page, rest[..count])) }
    rest = rest[count..]
  }

  Roster { pages: Frozen.of(pages) }
}

fn merge(entries: [Entry], changes: [Change]) -> List<Entry> {
  var merged = List<Entry>(), rest = entries
  for change in changes {
    ahead = rest.partition_point(entry => entry.name.value < change.name)
    merged.extend(rest[..ahead])
    is_listed = rest.get(ahead) is some(entry) and entry.name.value == change.name
    if change.report is some(report) {
      name = if is_listed { rest[ahead].name } else { Frozen.of(change.name) }
      merged.push(Entry { name, report })
    }

    rest = rest[if is_listed { ahead + 1 } else { ahead }..]
  }

  merged.extend(rest)
  merged
}

// The pages are of about the same size, so that one more fact doesn't split off another.
fn paginate(entries: [Entry]) -> List<Page> {
  if entries.is_empty() { return [] }
  page_count = entries.size.ceil_div(max_page_size)
  entries.chunks(entries.size.ceil_div(page_count)).map(page => Frozen.of(copy page))
}
