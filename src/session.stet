// Handles one connection: it sends the guest's outbox, reads a line, and carries it out.
import net
import rate_limit { Bucket, BucketLimit }
import shared_state { Tx }
import tasks
import server/listener
import ./backlog { Transit }
import ./command { Command, Mistake }
import ./game
import ./help
import ./inn { Inn, Shared }
import ./mail { GuestId }
import ./refusal { Refusal }

const max_line_size = 500

// A connection's lines are delayed if they come faster than this. Otherwise one player could drown
// out the others.
const pace = BucketLimit { n: 5, per: 1s, burst: 60 }

pub const options: listener.Options = listener.Options {
  idle_timeout: 1h,  // Players only listen while they wait for their friends.
  write_timeout: backlog.max_stall,
  shutdown_timeout: 4s,
  files_per_connection: 0,
  memory_per_connection: 160 << 10,  // a full outbox, and the lines that are being delayed
  limits: tasks.Limits { cpu: :per_slice(10s), memory: 4 << 20 },
}

// However the connection ends, even in a panic, its Guest is dropped and gives up its place.
unique type Guest { id: GuestId } cleanup forget(id)

fn forget(guest: GuestId) { inn.change((inn, tx) => inn.forget_guest(edit tx, guest)) }

fn tell(guest: GuestId, text: Str) { inn.change((inn, tx) => inn.mail.tell(edit tx, guest, text)) }

// How far a connection has got with reading its guest's lines, and with sending their outbox.
type Session {
  allowance: Bucket,
  is_overlong: Bool = false,  // The start of this line has been dropped.
  transit: Transit,
}

pub fn handle_connection(edit connection: listener.Connection) {
  guest = Guest { id: inn.change((inn, _) => inn.mail.add_guest()) }
  tell(guest.id, help.welcome)
  now = Clock.monotonic()
  var session = Session { allowance: Bucket.full(pace, now), transit: Transit(now) }
  loop {
    if session.deliver(edit connection, guest.id) {
      if shared_state.read(Shared, inn => inn.mail.outbox_of(guest.id).is_last) { return }
    } else if not session.can_obey_line(connection, guest.id) {
      session.transit.wait_for_room(edit connection, mail.notify_for(guest.id))
      continue
    }

    connection.mark_idle()  // A shutdown doesn't wait for a connection that is between lines.
    line = session.next_line(edit connection, guest.id) else continue
    obey(guest.id, line)
  }
}

// Sends what there's room for, and returns whether that was all. It doesn't flush short answers,
// since after a hang-up that would end the connection before the guest's last lines were obeyed.
fn Session.deliver(edit self, edit connection: listener.Connection, guest: GuestId) -> Bool {
  loop {
    piece = shared_state.read(Shared, inn => copy inn.mail.outbox_of(guest).next_piece())
    if piece.is_empty() { return true }
    if not @transit.has_room(connection.socket, piece.size) { return false }

    @transit.send(edit connection, piece)
    inn.change((inn, _) => inn.mail.mark_sent(guest, piece.size))
    @transit.flush_if_large(edit connection)
  }
}

// A guest who is behind can still move, talk or quit, though we can't wait here for them to.
fn Session.can_obey_line(self, connection: listener.Connection, guest: GuestId) -> Bool {
  connection.buffered().has('\n')
    and @allowance.remaining(pace, Clock.monotonic()) > 0
    and shared_state.read(Shared, inn => inn.mail.outbox_of(guest).has_room_for_answer())
}

fn has_mail(guest: GuestId) -> Bool {
  shared_state.read(Shared, inn => not inn.mail.outbox_of(guest).unsent.is_empty())
}

// Returns none if there's no line to obey yet. Mail or a hang-up has to end every wait in here.
fn Session.next_line(edit self, edit connection: listener.Connection, guest: GuestId) -> List<u8>? {
  now = Clock.monotonic()
  if @allowance.remaining(pace, now) == 0 {
    @wait_for_pace(edit connection, guest, @allowance.time_until_refill(pace, now))
    return none
  }

  arrived = connection.read_line_or(
    max_line_size,
    mail.notify_for(guest),
    () => has_mail(guest),
  ) catch :too_long {
    @count_line()
    connection.skip(max_line_size)
    @is_overlong = true
    return none
  }

  line = try arrived
  @count_line()
  if not @is_overlong { return line }

  @is_overlong = false
  tell(guest, "! That line is over {max_line_size} bytes long.")
  none
}

fn Session.count_line(edit self) {
  :allowed = @allowance.try_take(pace, Clock.monotonic()) else panic("a read waits for its turn")
}

// A hang-up ends the connection here, and drops the delayed lines, unlike one that comes during
// `Transit.wait_for_room`. Taking them could last minutes, while every turn waited for their seat.
fn Session.wait_for_pace(
  self,
  edit connection: listener.Connection,
  guest: GuestId,
  delay: Duration,
) {
  connection.flush()
  if listener.is_draining() { fail listener.EndReason.draining }
  if @transit.has_hung_up { fail listener.EndReason.closed }  // `wait_for` says so only once.
  if connection.wait_for(mail.notify_for(guest), delay, () => has_mail(guest)) is :peer_closed {
    fail listener.EndReason.closed
  }
}

fn obey(guest: GuestId, line: [u8]) {
  {
    parsed = command.parse(line) else return
    inn.change((inn, tx) => run(edit inn, edit tx, guest, parsed))
  } catch failure {
    advice = match failure {
      Mistake(mistake) => mistake.advice
      Refusal(refusal) => refusal.advice
      game.Refusal(refusal) => refusal.advice
    }

    tell(guest, "! {advice}")
  }
}

fn fresh_seed() -> u64 { Random.bytes(8).load_le64(0) }

fn run(edit inn: Inn, edit tx: Tx, guest: GuestId, command: Command) {
  match command {
    :join(name, caravan) => inn.join(edit tx, guest, caravan, name)
    :say(speech) => inn.say(edit tx, guest, speech)
    :help => inn.mail.tell(edit tx, guest, help.commands)
    :rules => inn.mail.tell(edit tx, guest, help.rules())
    :look => inn.look(edit tx, guest)
    :hire(count) => inn.hire(edit tx, guest, count)
    :dismiss(name) => inn.dismiss(edit tx, guest, name)
    :start => inn.start(edit tx, guest, fresh_seed(), bot_seed: fresh_seed())
    :play(order) => inn.play(edit tx, guest, order)
    :quit => inn.say_goodbye(edit tx, guest, "Goodbye.")
  }
}

pub fn send_goodbye(socket: net.Conn, reason: listener.EndReason) {
  match reason {
    :full => _ = Net.write(socket, "The server is full. Try again later.\r\n")
    :idle => _ = Net.write(socket, "You've been silent for too long. Goodbye.\r\n")
    :draining => _ = Net.write(socket, "The server is shutting down. Goodbye.\r\n")
    :too_long | :stopped(_) | :closed | :aborted => {}
  }
}
