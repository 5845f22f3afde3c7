// Falling behind. On the server's side, what a guest has yet to read waits first in their Outbox,
// and then in Transit: sent, but not yet accepted by their machine. Each has its limits here.
import net
import tasks
import server/listener

// As a guest's outbox fills:
const max_size_for_talk = 32 << 10   // they miss the others' talk,
const max_size_for_lines = 48 << 10  // then their own lines are delayed,
const max_outbox_size = 64 << 10     // and then they're cut off.

// Players are promised that no more talk than this waits for them in both places together.
const max_talk_backlog = 64 << 10

// The last talk that an outbox takes is added whole, so it may go past `max_size_for_talk`.
const room_for_last_talk = 4 << 10

// The socket would take hundreds of KB, so it's given only what's left of the promise.
const max_in_transit = max_talk_backlog - max_size_for_talk - room_for_last_talk

const piece_size = 4 << 10

// Others' talk can fill a connection, which mustn't shorten a player's hour.
pub const max_stall = 1h

// Nothing wakes a task when the guest's machine accepts more, so it has to ask.
const poll_interval = 50ms

const skip_notice = "Some talk was skipped, because you fell behind.\r\n"

// Bytes stay here until there's room for them in transit.
pub type Outbox {
  pub readonly unsent: List<u8> = [],
  pub readonly is_last: Bool = false,  // The connection ends once `unsent` is sent.
  notice_end: Size = 0,  // where the skip notice ends in `unsent`, or 0 if it has none
}
  claim @notice_end <= @unsent.size

  // What's left of the notice is really there. Its start may have been sent.
  claim @unsent[..@notice_end].ends_with(skip_notice)
    or skip_notice.bytes.ends_with(@unsent[..@notice_end])

pub fn Outbox.new() -> Outbox { Outbox {} }

// Returns whether the guest now has to be cut off.
pub fn Outbox.add(edit self, lines: [u8]) -> ignorable Bool {
  // Nothing is left out, but a guest is cut off for it if it takes what's waiting past 64 KB.
  claim result == (not @is_last and old @unsent.size + lines.size > 65_536)
  claim if not @is_last { @unsent == old @unsent + lines } else { self == old self }
  claim @is_last == old @is_last and @notice_end == old @notice_end

  if @is_last { return false }
  @unsent.extend(lines)
  @unsent.size > max_outbox_size
}

pub fn Outbox.add_talk(edit self, lines: [u8]) {
  // Talk never ends a connection, even if the notice takes the outbox over its limit.
  claim @is_last == old @is_last

  // A guest who keeps up gets all of it. One who is behind gets none, and has one notice waiting.
  spec is_behind = old @unsent.size >= 32_768
  claim if not @is_last and not is_behind {
    @unsent == old @unsent + lines and @notice_end == old @notice_end
  }

  claim if not @is_last and is_behind and old @notice_end == 0 {
    @unsent == old @unsent + skip_notice.bytes and @notice_end == @unsent.size
  }

  claim if @is_last or (is_behind and old @notice_end > 0) { self == old self }

  if @is_last { return }
  if @unsent.size < max_size_for_talk {
    @unsent.extend(lines)
  } else if @notice_end == 0 {
    @unsent.extend(skip_notice)
    @notice_end = @unsent.size
  }
}

pub fn Outbox.end(edit self) { @is_last = true }

pub fn Outbox.has_room_for_answer(self) -> Bool {
  not @is_last and @unsent.size < max_size_for_lines
}

pub fn Outbox.next_piece(self) -> [u8] { @unsent.first_items(piece_size) }

pub fn Outbox.mark_sent(edit self, size: Size) {
  require size <= @unsent.size
  claim @unsent == (old @unsent)[size..] and @is_last == old @is_last
  claim (@notice_end == 0) == (size >= old @notice_end)

  @unsent.remove_range(0, size)
  @notice_end = max(@notice_end - size, 0)
}

// What has left one guest's outbox for their connection.
pub type Transit {
  sent_size: Int = 0,
  last_sent: MonotonicTime,
  pub readonly has_hung_up: Bool = false,  // They've stopped typing, but may still be reading.
}

pub fn Transit.new(now: MonotonicTime) -> Transit { Transit { last_sent: now } }

// What the listener is saving up, to send with the answers to lines that have already arrived.
fn Transit.unflushed_size(self, socket: net.ConnId) -> Int {
  @sent_size - Net.bytes_written(socket)
}

pub fn Transit.has_room(self, socket: net.ConnId, size: Size) -> Bool {
  // A connection that's about to end has no more news to wait for.
  if @has_hung_up or listener.is_draining() { return true }

  @unflushed_size(socket) + Net.unacked_bytes(socket) + size <= max_in_transit
}

pub fn Transit.send(edit self, edit connection: listener.Connection, piece: [u8]) {
  connection.send(piece)
  @sent_size += piece.size
  @last_sent = Clock.monotonic()
}

// A machine is slow to acknowledge one large write, and so would seem to have fallen behind.
pub fn Transit.flush_if_large(self, edit connection: listener.Connection) {
  if @unflushed_size(connection.socket) > 2 * piece_size { connection.flush() }
}

// It looks for room whenever mail is added too, so that a guest who keeps up misses none.
//
// A hang-up doesn't end the connection here, as it does in `Session.wait_for_pace`. What's waiting
// may be the answers to their last lines, and sending it is the only way to learn if they've gone.
pub fn Transit.wait_for_room(
  edit self,
  edit connection: listener.Connection,
  mail_added: tasks.Notify,
) {
  if Clock.monotonic() - @last_sent >= max_stall { fail listener.EndReason.aborted }

  connection.flush()
  socket = connection.socket
  woken_by = connection.wait_for(mail_added, poll_interval, () => @has_room(socket, piece_size))
  if woken_by is :peer_closed { @has_hung_up = true }
}
