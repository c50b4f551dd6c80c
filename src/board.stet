// The state that all connections share. It's told the time, and never waits.
import shared_state { SharedState, Table, Visitor }
import ./facts { Report, Uptime }
import ./protocol { Refusal }

const max_facts = 100_000

pub shared port Shared = SharedState<Board>

pub type Board { reports: Table<Text, Report> = Table() }

fn Board.visit_tables(edit self, edit visitor: Visitor) { @reports.visit(edit visitor) }

pub fn new() -> SharedState<Board> { shared_state.new(Board {}, Board.visit_tables) }

// Replaces whatever was known about a fact.
pub fn Board.report(edit self, name: Str, report: Report) {
  if @reports.size() >= max_facts and not @reports.has(name) {
    fail Refusal { reason: "there are already {max_facts} facts" }
  }

  @reports.put(name, report)
}

// The facts that are known, in the order of their names.
pub fn Board.current_reports(self, now: Uptime) -> List<(Text, Report)> {
  names = @reports.keys_where((_, report) => report.is_current(now)).sorted()
  names.map(name => (name, @reports.at(name)))
}
