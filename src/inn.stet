// The state that all connections share: who is in which caravan, and what each has yet to hear.
// A change runs on a draft, so one that fails or panics leaves everything as it was.
part departures, routing

import clock
import shared_state { SharedState, Table, Tx, Visitor }
import ./caravan { Caravan, Member }
import ./command { Order }
import ./game { min_traders }
import ./journey { Draw, Journey }
import ./mail { GuestId, Mail, has_cut_off_all_marked }
import ./news { News }
import ./refusal { Refusal }
import ./speech
import ./story

pub shared port Shared = SharedState<Inn>

data Place { caravan: Text, name: Text }

pub type Inn {
  turn_time: Duration,
  pub mail: Mail = Mail(),
  caravans: Table<Text, Caravan> = Table(),  // Each has at least one person.
  places: Table<GuestId, Place> = Table(),   // the guests who have joined a caravan
}

fn Inn.visit_tables(edit self, edit visitor: Visitor) {
  @mail.visit_tables(edit visitor)
  @caravans.visit(edit visitor)
  @places.visit(edit visitor)
}

pub fn new(turn_time: Duration) -> SharedState<Inn> {
  shared_state.new(Inn { turn_time }, Inn.visit_tables)
}

// Every change to the inn goes through here, so nobody who is too far behind outlasts one.
pub fn change<R: Owned, E>(
  f: pure fn(edit Inn, edit Tx) -> R fails E allowing clock.Rerunnable,
) -> R fails E {
  claim if succeeds { Inn.apply returned _ }

  shared_state.change(Shared, (inn, tx) => inn.apply(edit tx, f))
}

fn Inn.apply<R, E>(edit self, edit tx: Tx, f: fn(edit Inn, edit Tx) -> R fails E) -> R fails E {
  claim if succeeds { has_cut_off_all_marked(@mail) }

  outcome = f(edit self, edit tx)
  @cut_off_the_overfull(edit tx)
  outcome
}

fn Inn.place_of(self, guest: GuestId) -> Place { @places.get(guest) else fail Refusal.not_joined }

pub fn Inn.join(edit self, edit tx: Tx, guest: GuestId, caravan_name: Str, name: Str) {
  if @mail.outbox_of(guest).is_last { return }  // They were cut off as this line arrived.
  if @places.has(guest) { fail Refusal.already_joined }
  edit caravan = @caravans.get_or_insert(caravan_name, Caravan())
  displaced = caravan.admit(Member { guest, name })
  roll_call = caravan.roll_call()
  @places.put(guest, Place { caravan: caravan_name, name })
  if displaced is some(hired) {
    @talk_to_caravan(edit tx, caravan_name, guest, "{hired} gives up its seat.")
  }

  arrival = "{name} joins the caravan '{caravan_name}'. {roll_call}"
  @talk_to_caravan(edit tx, caravan_name, guest, arrival)
}

pub fn Inn.hire(edit self, edit tx: Tx, guest: GuestId, count: Size) {
  place = @place_of(guest)
  edit caravan = @caravans.at_to_edit(place.caravan)
  caravan.hire(count)
  notice = "{place.name} hires {caravan.hired.last_items(count).join(", ")}. {caravan.roll_call()}"
  @talk_to_caravan(edit tx, place.caravan, guest, notice)
}

pub fn Inn.dismiss(edit self, edit tx: Tx, guest: GuestId, name: Str) {
  place = @place_of(guest)
  edit caravan = @caravans.at_to_edit(place.caravan)
  caravan.dismiss(name)
  notice = "{place.name} dismisses {name}. {caravan.roll_call()}"
  @talk_to_caravan(edit tx, place.caravan, guest, notice)
}

pub fn Inn.say(edit self, edit tx: Tx, guest: GuestId, said: Str) {
  place = @place_of(guest)
  @talk_to_caravan(edit tx, place.caravan, guest, speech.rows(place.name, said).join("\n"))
}

pub fn Inn.start(edit self, edit tx: Tx, guest: GuestId, seed: u64, bot_seed: u64) {
  place = @place_of(guest)
  caravan = @caravans.at(place.caravan)
  if caravan.journey is not none { fail Refusal.already_started }
  if caravan.size() < min_traders { fail Refusal.too_few }

  @set_out(edit tx, place, Draw(caravan.names(), seed, bot_seed))
}

fn Inn.set_out(edit self, edit tx: Tx, caller: Place, take draw: Draw) {
  heading = "\n=== {caller.name} calls for the donkey. Round the table: {draw.names.join(", ")} ==="
  edit caravan = @caravans.at_to_edit(caller.caravan)
  var news = News()
  caravan.journey = Journey(draw, caravan.hired, edit news)
  @tell_caravan(edit tx, caller.caravan, heading)
  @advance_journey(edit tx, caller.caravan, news)
}

pub fn Inn.play(edit self, edit tx: Tx, guest: GuestId, order: Order) {
  claim before Journey.move_person(_, _, obeyed, _) { obeyed == order }

  place = @place_of(guest)
  edit journey = @caravans.at_to_edit(place.caravan).journey else fail Refusal.not_started
  var news = News()
  journey.play(place.name, order, edit news)
  @advance_journey(edit tx, place.caravan, news)
}

pub fn Inn.look(edit self, edit tx: Tx, guest: GuestId) {
  place = @place_of(guest)
  caravan = @caravans.at(place.caravan)
  journey = caravan.journey else return @mail.tell(edit tx, guest, caravan.roll_call())
  for event in journey.view(place.name) {
    @mail.tell(edit tx, guest, story.tell(event, journey.names))
  }

  if journey.time_left() is some(time) { @mail.tell(edit tx, guest, story.time_left(time)) }
}

pub fn Inn.overdue_caravans(self) -> List<Text> {
  @caravans.keys_where((_, caravan) => caravan.journey is some(journey) and journey.is_overdue())
}

// Does nothing if the caravan has moved on since it was found to be overdue.
pub fn Inn.time_out(edit self, edit tx: Tx, caravan_name: Str) {
  edit caravan = @caravans.get_to_edit(caravan_name) else return
  edit journey = caravan.journey else return
  if not journey.is_overdue() { return }

  var news = News()
  journey.time_out(edit news)
  @advance_journey(edit tx, caravan_name, news)
}

// Every change to a game ends with this. It tells the news, and then does what the game now needs.
fn Inn.advance_journey(edit self, edit tx: Tx, caravan_name: Str, news: News) {
  @tell_news(edit tx, caravan_name, news)
  edit caravan = @caravans.at_to_edit(caravan_name)
  edit journey = caravan.journey else panic("news only comes from a journey")
  if journey.is_over() {
    caravan.journey = none
    @tell_caravan(edit tx, caravan_name, "> For another journey, type: start")
  } else if journey.has_new_turn() {
    bot_news = journey.begin_turn(@turn_time, news)
    @tell_caravan(edit tx, caravan_name, story.time_left(@turn_time))
    @tell_news(edit tx, caravan_name, bot_news)
  }
}
