// The lines that each guest has yet to be sent. Only a guest's own task writes to its socket, so
// lines stay in order and a slow reader delays nobody else.
import shared_state { Table, Tx, Visitor }
import tasks
import ./backlog { Outbox }

const line_added = tasks.Notify.new()

// One connection, for as long as it's open.
pub type GuestId = Int

// `text` is one or more lines, without a final line ending.
fn on_the_wire(text: Str) -> Text { "{text.replace("\n", "\r\n")}\r\n" }

pub type Mail {
  outboxes: Table<GuestId, Outbox> = Table(),
  next_guest: GuestId = 0,
  pub readonly overfull: List<GuestId> = [],  // those who are to be cut off as this change ends
  marked: ProofOnly<List<GuestId>> = proof_only([]),  // all who have ever been in `overfull`
}
  claim every guest in @overfull { @marked.has(guest) }
  claim every method {
    every guest in old @marked { @marked.has(guest) }
  }

  // The only way out of `overfull` is for that guest's outbox to end.
  claim every guest in @marked { @overfull.has(guest) or has_ended(self, guest) }

  // No id is used twice, so a new guest's outbox can't take the place of one that has ended.
  claim every guest in @marked { guest < @next_guest }
  claim every guest: GuestId {
    if @outboxes.has(guest) { guest < @next_guest }
  }

// Nothing more can be added to this guest's outbox, or it has gone with their connection.
spec fn has_ended(mail: Mail, guest: GuestId) -> Bool {
  if mail.outboxes.get(guest) is some(outbox) { outbox.is_last } else { true }
}

pub spec fn has_cut_off_all_marked(mail: Mail) -> Bool {
  every guest in mail.marked { has_ended(mail, guest) }
}

pub fn Mail.new() -> Mail { Mail {} }

pub fn Mail.visit_tables(edit self, edit visitor: Visitor) { @outboxes.visit(edit visitor) }

// Is woken when a line is added to this guest's outbox.
pub fn notify_for(guest: GuestId) -> tasks.Notify { line_added.derive(guest) }

pub fn Mail.add_guest(edit self) -> GuestId {
  guest = @next_guest
  @next_guest += 1
  @outboxes.put(guest, Outbox())
  guest
}

pub fn Mail.remove_guest(edit self, guest: GuestId) { @outboxes.remove(guest) }

// For what a guest mustn't miss: a journey's news, or the answer to their own command.
pub fn Mail.tell(edit self, edit tx: Tx, guest: GuestId, text: Str) {
  claim if Outbox.add returned true { @overfull.has(guest) } else { @overfull == old @overfull }

  if @outboxes.at_to_edit(guest).add(on_the_wire(text)) {
    @overfull.push_unique(guest)
    @marked = proof_only(@marked + [guest])
  }

  tx.wake_all(notify_for(guest))
}

// For what others can cause as often as they like. A guest who has fallen behind goes without.
pub fn Mail.tell_talk(edit self, edit tx: Tx, guest: GuestId, text: Str) {
  claim @overfull == old @overfull

  @outboxes.at_to_edit(guest).add_talk(on_the_wire(text))
  tx.wake_all(notify_for(guest))
}

// Tells a guest one last thing, after which the connection ends.
pub fn Mail.end_outbox(edit self, edit tx: Tx, guest: GuestId, text: Str) {
  claim has_ended(self, guest)

  @tell(edit tx, guest, text)
  @outboxes.at_to_edit(guest).end()
  @overfull.retain(other => other != guest)
}

pub fn Mail.outbox_of(self, guest: GuestId) -> read Outbox { @outboxes.at(guest) }

pub fn Mail.mark_sent(edit self, guest: GuestId, size: Size) {
  @outboxes.at_to_edit(guest).mark_sent(size)
}
