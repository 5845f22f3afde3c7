// Handles one connection: it sends the guest's outbox, reads a line, and carries it out.
import net
import rate_limit { Bucket, BucketLimit }
import shared_state { Tx }
import tasks
import server/listener
import ./command { Command, Mistake }
import ./game
import ./help
import ./inn { Inn, Shared }
import ./mail { GuestId }

const max_line_size = 500
const piece_size = 4 << 10

// A connection's lines are delayed if they come faster than this. Otherwise one player could drown
// out the others.
const pace = BucketLimit { n: 5, per: 1s, burst: 60 }

pub const options: listener.Options = listener.Options {
  idle_timeout: 1h,   // Players only listen while they wait for their friends.
  write_timeout: 1h,  // Others' talk can fill a socket, which mustn't shorten that hour.
  shutdown_timeout: 4s,
  files_per_connection: 0,
  memory_per_connection: 160 << 10,  // a full outbox, and the copy that's being sent
  limits: tasks.Limits { cpu: :per_slice(10s), memory: 4 << 20 },
}

// However the connection ends, even in a panic, its Guest is dropped and gives up its place.
unique type Guest { id: GuestId } cleanup leave(id)

fn leave(guest: GuestId) {
  shared_state.change(Shared, (inn, tx) => inn.leave(edit tx, guest))
}

fn tell(guest: GuestId, text: Str) {
  shared_state.change(Shared, (inn, tx) => inn.mail.tell(edit tx, guest, text))
}

// How far a connection has got with reading its guest's lines.
type Reader {
  allowance: Bucket,
  is_overlong: Bool = false,  // The start of this line has been dropped.
}

pub fn handle_connection(edit connection: listener.Connection) {
  guest = Guest { id: shared_state.change(Shared, (inn, _) => inn.mail.add_guest()) }
  tell(guest.id, help.welcome)
  var reader = Reader { allowance: Bucket.full(pace, Clock.monotonic()) }
  loop {
    outbox = shared_state.read(Shared, inn => copy inn.mail.outbox_of(guest.id))
    deliver(edit connection, guest.id, outbox.unsent)
    if outbox.is_last { return }

    connection.mark_idle()  // A shutdown doesn't wait for a connection that is between lines.
    line = reader.next_line(edit connection, guest.id) else continue
    obey(guest.id, line)
  }
}

// Sends a piece at a time, so that the outbox knows how much is waiting. It doesn't flush, since
// after a hang-up that would end the connection before the guest's last lines were obeyed.
fn deliver(edit connection: listener.Connection, guest: GuestId, unsent: [u8]) {
  for piece in unsent.chunks(piece_size) {
    connection.send(piece)
    shared_state.change(Shared, (inn, _) => inn.mail.mark_sent(guest, piece.size))
  }
}

fn has_mail(guest: GuestId) -> Bool {
  shared_state.read(Shared, inn => not inn.mail.outbox_of(guest).unsent.is_empty())
}

// Returns none if there's no line to obey yet. Mail or a hang-up has to end every wait in here.
fn Reader.next_line(edit self, edit connection: listener.Connection, guest: GuestId) -> List<u8>? {
  now = Clock.monotonic()
  if @allowance.remaining(pace, now) == 0 {
    pause(edit connection, guest, @allowance.time_until_refill(pace, now))
    return none
  }

  arrived = connection.read_line_or(
    max_line_size,
    mail.notify_for(guest),
    () => has_mail(guest),
  ) catch :too_long {
    @count_line()
    connection.skip(max_line_size)
    @is_overlong = true
    return none
  }

  line = try arrived
  @count_line()
  if not @is_overlong { return line }

  @is_overlong = false
  tell(guest, "! That line is over {max_line_size} bytes long.")
  none
}

fn Reader.count_line(edit self) {
  :allowed = @allowance.try_take(pace, Clock.monotonic()) else panic("a read waits for its turn")
}

// If the connection ends here, the lines that were waiting are dropped.
fn pause(edit connection: listener.Connection, guest: GuestId, delay: Duration) {
  connection.flush()
  if listener.is_draining() { fail listener.EndReason.draining }
  if connection.wait_for(mail.notify_for(guest), delay, () => has_mail(guest)) is :peer_closed {
    fail listener.EndReason.closed
  }
}

fn obey(guest: GuestId, line: [u8]) {
  {
    parsed = command.parse(line) else return
    shared_state.change(Shared, (inn, tx) => run(edit inn, edit tx, guest, parsed))
  } catch failure {
    advice = match failure {
      Mistake(mistake) => mistake.advice
      inn.Refusal(refusal) => refusal.advice
      game.Refusal(refusal) => refusal.advice
    }

    tell(guest, "! {advice}")
  }
}

fn fresh_seed() -> u64 { Random.bytes(8).load_le64(0) }

fn run(edit inn: Inn, edit tx: Tx, guest: GuestId, command: Command) {
  match command {
    :join(name, caravan) => inn.join(edit tx, guest, caravan, name)
    :say(speech) => inn.say(edit tx, guest, speech)
    :help => inn.mail.tell(edit tx, guest, help.commands)
    :rules => inn.mail.tell(edit tx, guest, help.rules())
    :look => inn.look(edit tx, guest)
    :hire(count) => inn.hire(edit tx, guest, count)
    :dismiss(name) => inn.dismiss(edit tx, guest, name)
    :start => inn.start(edit tx, guest, fresh_seed(), bot_seed: fresh_seed())
    :play(order) => inn.play(edit tx, guest, order)
    :quit => inn.mail.dismiss(edit tx, guest, "Goodbye.")
  }
}

pub fn send_goodbye(socket: net.Conn, reason: listener.EndReason) {
  match reason {
    :full => _ = Net.write(socket, "The server is full. Try again later.\r\n")
    :idle => _ = Net.write(socket, "You've been silent for too long. Goodbye.\r\n")
    :draining => _ = Net.write(socket, "The server is shutting down. Goodbye.\r\n")
    :too_long | :stopped(_) | :closed | :aborted => {}
  }
}
