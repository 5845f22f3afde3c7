// The state that all connections share: who is in which caravan, and what each has yet to hear.
// A change runs on a draft, so one that fails or panics leaves everything as it was.
import shared_state { SharedState, Table, Tx, Visitor }
import ./mail { GuestId, Mail }

const max_traders = 7

pub shared port Shared = SharedState<Inn>

data Member { guest: GuestId, name: Text }
data Caravan { members: List<Member> = [] }
data Place { caravan: Text, name: Text }

pub type Inn {
  pub mail: Mail = Mail(),
  caravans: Table<Text, Caravan> = Table(),  // None of these is empty.
  places: Table<GuestId, Place> = Table(),   // the guests who have joined a caravan
}

fn Inn.visit_tables(edit self, edit visitor: Visitor) {
  @mail.visit_tables(edit visitor)
  @caravans.visit(edit visitor)
  @places.visit(edit visitor)
}

pub fn new() -> SharedState<Inn> { shared_state.new(Inn {}, Inn.visit_tables) }

pub table Refusal | advice: Str {
  not_joined      | "Join a caravan first. Type: join NAME"
  already_joined  | "You're already in a caravan."
  name_taken      | "Someone in that caravan has that name."
  caravan_full    | "That caravan is full. To form another, type: join NAME CARAVAN"
}

fn Inn.place_of(self, guest: GuestId) -> Place { @places.get(guest) else fail Refusal.not_joined }

fn Inn.tell_caravan(edit self, edit tx: Tx, caravan: Str, text: Str) {
  for member in @caravans.at(caravan).members { @mail.tell(edit tx, member.guest, text) }
}

pub fn Inn.join(edit self, edit tx: Tx, guest: GuestId, caravan_name: Str, name: Str) {
  if @places.has(guest) { fail Refusal.already_joined }
  edit caravan = @caravans.get_or_insert(caravan_name, Caravan {})
  if caravan.members.size >= max_traders { fail Refusal.caravan_full }
  if caravan.members.any(member => member.name == name) { fail Refusal.name_taken }

  caravan.members.push(Member { guest, name })
  names = caravan.members.map(member => member.name).join(", ")
  @places.put(guest, Place { caravan: caravan_name, name })
  @tell_caravan(edit tx, caravan_name, "{name} joins the caravan '{caravan_name}'. Here: {names}.")
}

pub fn Inn.say(edit self, edit tx: Tx, guest: GuestId, speech: Str) {
  place = @place_of(guest)
  @tell_caravan(edit tx, place.caravan, "{place.name} says: {speech}")
}

// Forgets a guest whose connection has ended.
pub fn Inn.leave(edit self, edit tx: Tx, guest: GuestId) {
  @mail.remove_guest(guest)
  place = copy (@places.get(guest) else return)
  @places.remove(guest)

  edit caravan = @caravans.at_to_edit(place.caravan)
  caravan.members.retain(member => member.guest != guest)
  if caravan.members.is_empty() { return @caravans.remove(place.caravan) }
  @tell_caravan(edit tx, place.caravan, "{place.name} has left.")
}
