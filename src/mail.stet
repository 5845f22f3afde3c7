// The lines that each guest has yet to be sent. Only a guest's own task writes to its socket, so
// lines stay in order and a slow reader delays nobody else.
import shared_state { Table, Tx, Visitor }
import tasks

const max_outbox_size = 64 << 10    // A guest who falls further behind than this is disconnected.
const max_size_for_talk = 32 << 10  // One who is this far behind misses the others' talk.
const skip_notice = "Some talk was skipped, because you fell behind."
const line_added = tasks.Notify.new()

// One connection, for as long as it's open.
pub type GuestId = Int

// If `is_last` is set, the connection ends once `text` is sent.
pub data Outbox { text: Text = "", has_skip_notice: Bool = false, is_last: Bool = false }

// `text` is one or more lines, without a final line ending.
fn Outbox.append(edit self, text: Str) { @text.add("{text.replace("\n", "\r\n")}\r\n") }

fn Outbox.add(edit self, text: Str) {
  if @is_last { return }
  @is_last = @text.size + text.size > max_outbox_size
  @append(if @is_last { "You fell too far behind. Goodbye." } else { text })
}

// This never ends the connection, even if the notice takes the outbox over its limit.
fn Outbox.add_talk(edit self, text: Str) {
  if @is_last { return }
  if @text.size < max_size_for_talk {
    @append(text)
  } else if not @has_skip_notice {
    @append(skip_notice)
    @has_skip_notice = true
  }
}

pub type Mail { outboxes: Table<GuestId, Outbox> = Table(), next_guest: GuestId = 0 }

pub fn Mail.new() -> Mail { Mail {} }

pub fn Mail.visit_tables(edit self, edit visitor: Visitor) { @outboxes.visit(edit visitor) }

// Is woken when a line is added to this guest's outbox.
pub fn notify_for(guest: GuestId) -> tasks.Notify { line_added.derive(guest) }

pub fn Mail.add_guest(edit self) -> GuestId {
  guest = @next_guest
  @next_guest += 1
  @outboxes.put(guest, Outbox {})
  guest
}

pub fn Mail.remove_guest(edit self, guest: GuestId) { @outboxes.remove(guest) }

// For what a guest mustn't miss: a journey's news, or the answer to their own command.
pub fn Mail.tell(edit self, edit tx: Tx, guest: GuestId, text: Str) {
  @outboxes.at_to_edit(guest).add(text)
  tx.wake_all(notify_for(guest))
}

// For what others can cause as often as they like. A guest who has fallen behind goes without.
pub fn Mail.tell_talk(edit self, edit tx: Tx, guest: GuestId, text: Str) {
  @outboxes.at_to_edit(guest).add_talk(text)
  tx.wake_all(notify_for(guest))
}

// Tells a guest one last thing, after which the connection ends.
pub fn Mail.dismiss(edit self, edit tx: Tx, guest: GuestId, text: Str) {
  @tell(edit tx, guest, text)
  @outboxes.at_to_edit(guest).is_last = true
}

pub fn Mail.has_lines(self, guest: GuestId) -> Bool { @outboxes.at(guest).text != "" }

pub fn Mail.take_outbox(edit self, guest: GuestId) -> Outbox {
  replace(edit @outboxes.at_to_edit(guest), Outbox {})
}

test "a guest who doesn't read is cut off, and the outbox stops growing" {
  var mail = Mail(), tx = Tx.for_test()
  guest = mail.add_guest()
  for _ in 0..100 { mail.tell(edit tx, guest, "x".repeat(1000)) }
  outbox = mail.take_outbox(guest)
  expect outbox.is_last
  expect outbox.text.lines().size == 66
  expect outbox.text.ends_with("x\r\nYou fell too far behind. Goodbye.\r\n")
}
