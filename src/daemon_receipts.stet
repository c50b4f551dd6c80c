// Replies to a batch's updates, once they're on disk or the disk has had long enough.
part of daemon

const save_timeout = 5s
const hang_up_interval = 100ms

fn answer_updates(edit connection: Connection, receipts: [Receipt]) {
  // What's sent is a reply to each update, by the version that the board says is on disk.
  claim before Connection.send(_, bytes) {
    last board.wait_until_saved returned on_disk and bytes == replies_to(receipts, on_disk).bytes
  }

  latest = receipts.last() else return
  connection.flush()
  var saved = board.wait_until_saved(latest.version, 0s)
  for _ in 0..save_timeout / hang_up_interval {
    if saved >= latest.version { break }
    notice_hang_up(edit connection)
    saved = board.wait_until_saved(latest.version, hang_up_interval)
  }

  connection.send(replies_to(receipts, saved))
  connection.mark_idle()
}

fn replies_to(receipts: [Receipt], saved: Version) -> Text {
  var replies = ""
  for receipt in receipts { replies.add(reply_to(receipt, saved).line()) }
  replies
}

fn reply_to(receipt: Receipt, saved: Version) -> Reply {
  spec is_safe = receipt.fate is :accepted and receipt.version <= saved
  claim (result is :failed(_)) == (not is_safe)
  claim (result is :ok) == (is_safe and receipt.kind is :report)

  if failure(receipt.kind, receipt.fate, receipt.version <= saved) is some(reason) {
    return :failed(reason)
  }

  match receipt.kind {
    :report => :ok
    :withdrawal(count) => :withdrew(count)
  }
}

fn failure(kind: ReceiptKind, fate: Fate, is_saved: Bool) -> Str? {
  match (kind, fate) {
    (_, :accepted) if is_saved => none
    (:report, :accepted) => "the report is in effect, but hasn't been saved"
    (:report, :too_late) => "the report arrived too late, so the fact is now unknown"
    (:report, :unordered) => "the report's order couldn't be told, so the fact is now unknown"
    (:withdrawal(_), :accepted) => "the withdrawal is in effect, but hasn't been saved"
    (:withdrawal(_), _) =>
      "the withdrawal arrived too late, so even newer facts under its prefix are now unknown"
  }
}
