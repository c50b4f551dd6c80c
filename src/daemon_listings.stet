// Answers `facts`.
part of daemon

// A listing is sent in pieces of about this size, and other clients are served between them.
const listing_piece_size = 32 << 10

fn list_facts(edit connection: Connection) {
  board.wait_until(uptime())
  (roster, now) = board.change((state, _) => (state.roster(), state.now))
  var lines = ""
  for page in roster.pages.value {
    for Entry { name, report } in page.value {
      if not report.is_current(now) { continue }
      protocol.add_fact(edit lines, name.value, report.value, report.expires - now)
      if lines.size >= listing_piece_size {
        notice_hang_up(edit connection)
        connection.send(lines)
        lines.clear()
        pacing.let_others_run()
      }
    }
  }

  connection.send(lines + Reply.ok.line())
}
