// The lines that each guest has yet to be sent. Only a guest's own task writes to its socket, so
// lines stay in order and a slow reader delays nobody else.
import shared_state { Table, Tx, Visitor }
import tasks

const max_outbox_size = 64 << 10  // A guest who falls further behind than this is disconnected.
const line_added = tasks.Notify.new()

// One connection, for as long as it's open.
pub type GuestId = Int

// If `is_last` is set, the connection ends once `text` is sent.
pub data Outbox { text: Text = "", is_last: Bool = false }

pub type Mail { outboxes: Table<GuestId, Outbox> = Table(), next_guest: GuestId = 0 }

pub fn Mail.new() -> Mail { Mail {} }

pub fn Mail.visit_tables(edit self, edit visitor: Visitor) { @outboxes.visit(edit visitor) }

// Is woken when a line is added to this guest's outbox.
pub fn notify_for(guest: GuestId) -> tasks.Notify { line_added.derive(guest) }

pub fn Mail.add_guest(edit self) -> GuestId {
  guest = @next_guest
  @next_guest += 1
  @outboxes.put(guest, Outbox {})
  guest
}

pub fn Mail.remove_guest(edit self, guest: GuestId) { @outboxes.remove(guest) }

// `text` is one or more lines, without a final line ending.
pub fn Mail.tell(edit self, edit tx: Tx, guest: GuestId, text: Str) {
  edit outbox = @outboxes.at_to_edit(guest)
  if outbox.is_last { return }
  outbox.is_last = outbox.text.size + text.size > max_outbox_size
  shown = if outbox.is_last { "You fell too far behind. Goodbye." } else { text }
  outbox.text.add("{shown.replace("\n", "\r\n")}\r\n")
  tx.wake_all(notify_for(guest))
}

// Tells a guest one last thing, after which the connection ends.
pub fn Mail.dismiss(edit self, edit tx: Tx, guest: GuestId, text: Str) {
  @tell(edit tx, guest, text)
  @outboxes.at_to_edit(guest).is_last = true
}

pub fn Mail.has_lines(self, guest: GuestId) -> Bool { @outboxes.at(guest).text != "" }

pub fn Mail.take_outbox(edit self, guest: GuestId) -> Outbox {
  replace(edit @outboxes.at_to_edit(guest), Outbox {})
}

test "a guest who doesn't read is cut off, and the outbox stops growing" {
  var mail = Mail(), tx = Tx.for_test()
  guest = mail.add_guest()
  for _ in 0..100 { mail.tell(edit tx, guest, "x".repeat(1000)) }
  outbox = mail.take_outbox(guest)
  expect outbox.is_last
  expect outbox.text.lines().size == 66
  expect outbox.text.ends_with("x\r\nYou fell too far behind. Goodbye.\r\n")
}
