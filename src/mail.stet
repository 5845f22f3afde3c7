// The lines that each guest has yet to be sent. Only a guest's own task writes to its socket, so
// lines stay in order and a slow reader delays nobody else.
import shared_state { Table, Tx, Visitor }
import tasks

const max_outbox_size = 64 << 10     // A guest who falls further behind than this is disconnected.
const max_size_for_lines = 48 << 10  // One who is this far behind has their own lines held back.
const max_size_for_talk = 32 << 10   // One who is this far behind misses the others' talk.
const skip_notice = "Some talk was skipped, because you fell behind.\r\n"
const line_added = tasks.Notify.new()

// One connection, for as long as it's open.
pub type GuestId = Int

// Bytes stay here until the connection has taken them. `talk` limits how many it takes.
pub type Outbox {
  pub readonly unsent: List<u8> = [],
  pub readonly is_last: Bool = false,  // The connection ends once `unsent` is sent.
  notice_end: Size = 0,  // where the skip notice ends in `unsent`, or 0 if it has none
}
  claim @notice_end <= @unsent.size

  // What's left of the notice is really there. Its start may have been sent.
  claim @unsent[..@notice_end].ends_with(skip_notice)
    or skip_notice.bytes.ends_with(@unsent[..@notice_end])

// `text` is one or more lines, without a final line ending.
fn on_the_wire(text: Str) -> Text { "{text.replace("\n", "\r\n")}\r\n" }

// Returns whether the guest now has to be cut off.
fn Outbox.add(edit self, lines: [u8]) -> ignorable Bool {
  // Nothing is left out, but a guest is cut off for it if it takes what's waiting past 64 KB.
  claim result == (not @is_last and old @unsent.size + lines.size > 65_536)
  claim if not @is_last { @unsent == old @unsent + lines } else { self == old self }
  claim @is_last == old @is_last and @notice_end == old @notice_end

  if @is_last { return false }
  @unsent.extend(lines)
  @unsent.size > max_outbox_size
}

fn Outbox.add_talk(edit self, lines: [u8]) {
  // Talk never ends a connection, even if the notice takes the outbox over its limit.
  claim @is_last == old @is_last

  // A guest who keeps up gets all of it. One who is behind gets none, and has one notice waiting.
  spec is_behind = old @unsent.size >= 32_768
  claim if not @is_last and not is_behind {
    @unsent == old @unsent + lines and @notice_end == old @notice_end
  }

  claim if not @is_last and is_behind and old @notice_end == 0 {
    @unsent == old @unsent + skip_notice.bytes and @notice_end == @unsent.size
  }

  claim if @is_last or (is_behind and old @notice_end > 0) { self == old self }

  if @is_last { return }
  if @unsent.size < max_size_for_talk {
    @unsent.extend(lines)
  } else if @notice_end == 0 {
    @unsent.extend(skip_notice)
    @notice_end = @unsent.size
  }
}

pub fn Outbox.has_room_for_answer(self) -> Bool {
  not @is_last and @unsent.size < max_size_for_lines
}

fn Outbox.mark_sent(edit self, size: Size) {
  require size <= @unsent.size
  claim @unsent == (old @unsent)[size..] and @is_last == old @is_last
  claim (@notice_end == 0) == (size >= old @notice_end)

  @unsent.remove_range(0, size)
  @notice_end = max(@notice_end - size, 0)
}

pub type Mail {
  outboxes: Table<GuestId, Outbox> = Table(),
  next_guest: GuestId = 0,
  pub readonly overfull: List<GuestId> = [],  // those who are to be cut off as this change ends
}

pub fn Mail.new() -> Mail { Mail {} }

pub fn Mail.visit_tables(edit self, edit visitor: Visitor) { @outboxes.visit(edit visitor) }

// Is woken when a line is added to this guest's outbox.
pub fn notify_for(guest: GuestId) -> tasks.Notify { line_added.derive(guest) }

pub fn Mail.add_guest(edit self) -> GuestId {
  guest = @next_guest
  @next_guest += 1
  @outboxes.put(guest, Outbox {})
  guest
}

pub fn Mail.remove_guest(edit self, guest: GuestId) { @outboxes.remove(guest) }

// For what a guest mustn't miss: a journey's news, or the answer to their own command.
pub fn Mail.tell(edit self, edit tx: Tx, guest: GuestId, text: Str) {
  claim if Outbox.add returned true { @overfull.has(guest) } else { @overfull == old @overfull }

  if @outboxes.at_to_edit(guest).add(on_the_wire(text)) { @overfull.push_unique(guest) }
  tx.wake_all(notify_for(guest))
}

// For what others can cause as often as they like. A guest who has fallen behind goes without.
pub fn Mail.tell_talk(edit self, edit tx: Tx, guest: GuestId, text: Str) {
  claim @overfull == old @overfull

  @outboxes.at_to_edit(guest).add_talk(on_the_wire(text))
  tx.wake_all(notify_for(guest))
}

// Tells a guest one last thing, after which the connection ends.
pub fn Mail.end_outbox(edit self, edit tx: Tx, guest: GuestId, text: Str) {
  @tell(edit tx, guest, text)
  @outboxes.at_to_edit(guest).is_last = true
  @overfull.retain(other => other != guest)
}

pub fn Mail.outbox_of(self, guest: GuestId) -> read Outbox { @outboxes.at(guest) }

pub fn Mail.mark_sent(edit self, guest: GuestId, size: Size) {
  @outboxes.at_to_edit(guest).mark_sent(size)
}

test "the skip notice isn't repeated until the last of it has been sent" {
  news = "n".repeat(40_000)
  var outbox = Outbox {}
  outbox.add(".".repeat(32 << 10))
  outbox.add_talk("first")
  outbox.mark_sent(32 << 10)
  outbox.add(news)
  outbox.mark_sent(skip_notice.size - 1)
  outbox.add_talk("second")
  expect outbox.unsent == "\n{news}"

  outbox.mark_sent(1)
  outbox.add_talk("third")
  expect outbox.unsent == "{news}{skip_notice}"

  outbox.mark_sent(10_000)
  outbox.add_talk("fourth")
  expect outbox.unsent == "{news[10_000..]}{skip_notice}fourth"
}
