// The ways that a guest goes. Their connection and their place in a caravan end separately:
// - If they hang up, `forget_guest` ends both at once.
// - If they quit or are cut off, `say_goodbye` takes their place now. Their connection lasts until
//   they've read what was waiting, and `forget_guest` follows then.
part of inn

// For a guest whose connection has ended.
pub fn Inn.forget_guest(edit self, edit tx: Tx, guest: GuestId) {
  @mail.remove_guest(guest)
  @remove_from_caravan(edit tx, guest)
}

// For a guest whose connection is still open.
pub fn Inn.say_goodbye(edit self, edit tx: Tx, guest: GuestId, farewell: Str) {
  claim after Mail.end_outbox(_, _, ended, _) returned _ {
    Inn.remove_from_caravan(guest: ended) called
  }

  claim not @places.has(guest)

  @mail.end_outbox(edit tx, guest, farewell)
  @remove_from_caravan(edit tx, guest)
}

// This waits for the end of a change, so that nobody can win a journey whose end they won't hear.
// One departure's news may take another guest over the limit.
fn Inn.cut_off_the_overfull(edit self, edit tx: Tx) {
  claim @mail.overfull.is_empty() and has_cut_off_all_marked(@mail)

  while @mail.overfull.first() is some(guest) {
    @say_goodbye(edit tx, guest, "You fell too far behind. Goodbye.")
  }
}

// Does nothing if the guest isn't in one.
fn Inn.remove_from_caravan(edit self, edit tx: Tx, guest: GuestId) {
  place = copy (@places.get(guest) else return)
  @places.remove(guest)

  edit caravan = @caravans.at_to_edit(place.caravan)
  caravan.remove_member(guest)
  if caravan.members.is_empty() { return @caravans.remove(place.caravan) }

  departure = "{place.name} has left."
  edit journey =
    caravan.journey else return @talk_to_caravan(edit tx, place.caravan, guest, departure)
  var news = News()
  journey.leave(place.name, edit news)
  @tell_caravan(edit tx, place.caravan, departure)
  @advance_journey(edit tx, place.caravan, news)
}
