// The state that all connections share: who is in which caravan, and what each has yet to hear.
// A change runs on a draft, so one that fails or panics leaves everything as it was.
import clock
import shared_state { SharedState, Table, Tx, Visitor }
import ./caravan { Caravan, Member }
import ./command { Order }
import ./game { min_traders }
import ./journey { Draw, Journey }
import ./mail { GuestId, Mail }
import ./news { News }
import ./refusal { Refusal }
import ./speech
import ./story

pub shared port Shared = SharedState<Inn>

data Place { caravan: Text, name: Text }

pub type Inn {
  turn_time: Duration,
  pub mail: Mail = Mail(),
  caravans: Table<Text, Caravan> = Table(),  // Each has at least one person.
  places: Table<GuestId, Place> = Table(),   // the guests who have joined a caravan
}

fn Inn.visit_tables(edit self, edit visitor: Visitor) {
  @mail.visit_tables(edit visitor)
  @caravans.visit(edit visitor)
  @places.visit(edit visitor)
}

pub fn new(turn_time: Duration) -> SharedState<Inn> {
  shared_state.new(Inn { turn_time }, Inn.visit_tables)
}

// Every change to the inn goes through here, so nobody who is too far behind outlasts one.
pub fn change<R: Owned, E>(
  f: pure fn(edit Inn, edit Tx) -> R fails E allowing clock.Rerunnable,
) -> R fails E {
  shared_state.change(Shared, (inn, tx) => inn.apply(edit tx, f))
}

fn Inn.apply<R, E>(edit self, edit tx: Tx, f: fn(edit Inn, edit Tx) -> R fails E) -> R fails E {
  outcome = f(edit self, edit tx)
  @cut_off_the_overfull(edit tx)
  outcome
}

fn Inn.place_of(self, guest: GuestId) -> Place { @places.get(guest) else fail Refusal.not_joined }

fn Inn.tell_caravan(edit self, edit tx: Tx, caravan: Str, text: Str) {
  for member in @caravans.at(caravan).members { @mail.tell(edit tx, member.guest, text) }
}

// A member who has fallen behind misses this, unless it's their own doing.
fn Inn.spread_talk(edit self, edit tx: Tx, caravan: Str, source: GuestId, text: Str) {
  for member in @caravans.at(caravan).members {
    if member.guest == source {
      @mail.tell(edit tx, member.guest, text)
    } else {
      @mail.tell_talk(edit tx, member.guest, text)
    }
  }
}

pub fn Inn.join(edit self, edit tx: Tx, guest: GuestId, caravan_name: Str, name: Str) {
  if @mail.outbox_of(guest).is_last { return }  // They were cut off as this line arrived.
  if @places.has(guest) { fail Refusal.already_joined }
  edit caravan = @caravans.get_or_insert(caravan_name, Caravan())
  displaced = caravan.admit(Member { guest, name })
  roll_call = caravan.roll_call()
  @places.put(guest, Place { caravan: caravan_name, name })
  if displaced is some(hired) {
    @spread_talk(edit tx, caravan_name, guest, "{hired} gives up its seat.")
  }

  arrival = "{name} joins the caravan '{caravan_name}'. {roll_call}"
  @spread_talk(edit tx, caravan_name, guest, arrival)
}

pub fn Inn.hire(edit self, edit tx: Tx, guest: GuestId, count: Size) {
  place = @place_of(guest)
  edit caravan = @caravans.at_to_edit(place.caravan)
  caravan.hire(count)
  notice = "{place.name} hires {caravan.hired.last_items(count).join(", ")}. {caravan.roll_call()}"
  @spread_talk(edit tx, place.caravan, guest, notice)
}

pub fn Inn.dismiss(edit self, edit tx: Tx, guest: GuestId, name: Str) {
  place = @place_of(guest)
  edit caravan = @caravans.at_to_edit(place.caravan)
  caravan.dismiss(name)
  notice = "{place.name} dismisses {name}. {caravan.roll_call()}"
  @spread_talk(edit tx, place.caravan, guest, notice)
}

pub fn Inn.say(edit self, edit tx: Tx, guest: GuestId, said: Str) {
  place = @place_of(guest)
  @spread_talk(edit tx, place.caravan, guest, speech.rows(place.name, said).join("\n"))
}

pub fn Inn.start(edit self, edit tx: Tx, guest: GuestId, seed: u64, bot_seed: u64) {
  place = @place_of(guest)
  caravan = @caravans.at(place.caravan)
  if caravan.journey is not none { fail Refusal.already_started }
  if caravan.size() < min_traders { fail Refusal.too_few }

  @set_out(edit tx, place, Draw(caravan.names(), seed, bot_seed))
}

fn Inn.set_out(edit self, edit tx: Tx, caller: Place, take draw: Draw) {
  heading = "\n=== {caller.name} calls for the donkey. Round the table: {draw.names.join(", ")} ==="
  edit caravan = @caravans.at_to_edit(caller.caravan)
  var news = News()
  caravan.journey = Journey(draw, caravan.hired, edit news)
  @tell_caravan(edit tx, caller.caravan, heading)
  @spread(edit tx, caller.caravan, news)
}

pub fn Inn.play(edit self, edit tx: Tx, guest: GuestId, order: Order) {
  claim before Journey.move_person(_, _, obeyed, _) { obeyed == order }

  place = @place_of(guest)
  edit journey = @caravans.at_to_edit(place.caravan).journey else fail Refusal.not_started
  var news = News()
  journey.play(place.name, order, edit news)
  @spread(edit tx, place.caravan, news)
}

pub fn Inn.look(edit self, edit tx: Tx, guest: GuestId) {
  place = @place_of(guest)
  caravan = @caravans.at(place.caravan)
  journey = caravan.journey else return @mail.tell(edit tx, guest, caravan.roll_call())
  for event in journey.view(place.name) {
    @mail.tell(edit tx, guest, story.tell(event, journey.names))
  }

  if journey.time_left() is some(time) { @mail.tell(edit tx, guest, story.time_left(time)) }
}

pub fn Inn.overdue_caravans(self) -> List<Text> {
  @caravans.keys_where((_, caravan) => caravan.journey is some(journey) and journey.is_overdue())
}

// Does nothing if the caravan has moved on since it was found to be overdue.
pub fn Inn.time_out(edit self, edit tx: Tx, caravan_name: Str) {
  edit caravan = @caravans.get_to_edit(caravan_name) else return
  edit journey = caravan.journey else return
  if not journey.is_overdue() { return }

  var news = News()
  journey.time_out(edit news)
  @spread(edit tx, caravan_name, news)
}

fn Inn.tell_news(edit self, edit tx: Tx, caravan_name: Str, news: News) {
  caravan = @caravans.at(caravan_name)
  journey = caravan.journey else panic("news only comes from a journey")
  for member in caravan.members {
    seat = journey.member_seat(member.name)
    for event in news.heard_by(seat) {
      text = story.tell(event, journey.names)
      if event is :redeclared(speaker, _) and speaker != seat {
        @mail.tell_talk(edit tx, member.guest, text)
      } else {
        @mail.tell(edit tx, member.guest, text)
      }
    }
  }
}

// Tells each member their part of the news. If a turn has begun, it starts the timer, and the
// computer traders move. Every change to a game ends with this.
fn Inn.spread(edit self, edit tx: Tx, caravan_name: Str, news: News) {
  @tell_news(edit tx, caravan_name, news)
  edit caravan = @caravans.at_to_edit(caravan_name)
  edit journey = caravan.journey else panic("news only comes from a journey")
  if journey.is_over() {
    caravan.journey = none
    @tell_caravan(edit tx, caravan_name, "> For another journey, type: start")
  } else if journey.has_new_turn() {
    replies = journey.begin_turn(@turn_time, news)
    @tell_caravan(edit tx, caravan_name, story.time_left(@turn_time))
    @tell_news(edit tx, caravan_name, replies)
  }
}

// Forgets a guest whose connection has ended.
pub fn Inn.leave(edit self, edit tx: Tx, guest: GuestId) {
  @mail.remove_guest(guest)
  @unseat(edit tx, guest)
}

// The guest leaves now. Their connection may last much longer, as it waits for them to read.
pub fn Inn.see_off(edit self, edit tx: Tx, guest: GuestId, farewell: Str) {
  claim after Mail.dismiss(_, _, dismissed, _) returned _ { Inn.unseat(guest: dismissed) called }
  claim not @places.has(guest)

  @mail.dismiss(edit tx, guest, farewell)
  @unseat(edit tx, guest)
}

// This waits for the end of a change, so that nobody can win a journey whose end they won't hear.
// One departure's news may take another guest over the limit.
fn Inn.cut_off_the_overfull(edit self, edit tx: Tx) {
  claim @mail.overfull.is_empty()

  while @mail.overfull.first() is some(guest) {
    @see_off(edit tx, guest, "You fell too far behind. Goodbye.")
  }
}

fn Inn.unseat(edit self, edit tx: Tx, guest: GuestId) {
  place = copy (@places.get(guest) else return)
  @places.remove(guest)

  edit caravan = @caravans.at_to_edit(place.caravan)
  caravan.remove_member(guest)
  if caravan.members.is_empty() { return @caravans.remove(place.caravan) }

  departure = "{place.name} has left."
  edit journey = caravan.journey else return @spread_talk(edit tx, place.caravan, guest, departure)
  var news = News()
  journey.leave(place.name, edit news)
  @tell_caravan(edit tx, place.caravan, departure)
  @spread(edit tx, place.caravan, news)
}
