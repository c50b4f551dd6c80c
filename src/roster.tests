fn Roster.rows(self) -> List<(Text, Report)> {
  @pages.flat_map(page => page.map(entry => (copy entry.name.value, entry.report)))
}

type Number = Int where 0 <= it <= 700
type Stride = Int where 1 <= it <= 300

// Changes or drops every so many facts, from one number up to another.
data Run { from: Number, count: Number, stride: Stride, is_dense: Bool, report: Report? }
type Runs = List<Run> where it.size <= 6

test "a roster has each fact's latest report, in order, across its pages" (runs: Runs) {
  report = Report { value: true, expires: 1s }
  fill = Run { from: 300, count: 600, stride: 1, is_dense: true, report }
  var roster = Roster.new(), model = Map<Text, Report>()
  for run in [fill] + runs {
    var changes = List<Change>()
    for number in run.from..run.from + run.count {
      if not run.is_dense and number % run.stride != 0 { continue }
      name = number.zero_pad(4)
      changes.push(Change { name, report: run.report })
      if run.report is some(latest) { model[name] = latest } else { _ = model.swap_remove(name) }
    }

    roster = roster.updated(changes)
    expect roster.rows() == model.map((name, latest) => (name, latest)).sorted_by(row => row.0)
    expect roster.pages.all(page => 1 <= page.size <= max_page_size)
  }
}

test "a roster that has lost every fact can be filled again" {
  report = Report { value: true, expires: 1s }
  emptied = Roster.new()
    .updated([Change { name: "a", report }])
    .updated([Change { name: "a", report: none }])
  expect emptied.pages.is_empty()
  expect emptied.updated([Change { name: "b", report }]).rows() == [("b", report)]
}
