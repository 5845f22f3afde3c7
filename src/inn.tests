// Plays random journeys through the inn, and reads the very lines that each guest would be sent.
import tasks
import ./bag { Goods }
import ./news { Event }
import ./referee { Referee }
import ./road { Fork }

const turn_time = 120s

// An inn with one caravan on the road. `guests` and `names` are in seat order. A computer trader's
// guest is one who never joined.
type Party { inn: Inn, guests: List<GuestId>, names: List<Text> }

// The seed shuffles the seats. The game is then swapped for one with a known route and bags.
fn set_out(spare_bags: [Goods], route: List<Fork>, seed: u64, hired: Size = 0) -> Party {
  var inn = Inn { turn_time }, tx = Tx.for_test(), news = News()
  var guests = Map<Text, GuestId>()
  for i in 0..spare_bags.size - hired {
    guests["t{i}"] = inn.mail.add_guest()
    inn.join(edit tx, guests["t{i}"], "well", "t{i}")
  }

  if hired > 0 { inn.hire(edit tx, guests["t0"], hired) }
  for number in 1..=hired { guests["bot{number}"] = inn.mail.add_guest() }
  for _, guest in guests { _ = inn.deliver(guest) }
  inn.start(edit tx, guests["t0"], seed, bot_seed: ~seed)
  edit journey = inn.caravans.at_to_edit("well").journey else panic("it has started")
  journey.game = Game(spare_bags, route, edit news)
  _ = journey.move_bots(news)
  names = copy journey.names
  Party { inn, guests: names.map(name => guests[name]), names }
}

fn Party.game(self) -> Game? { @inn.caravans.at("well").journey?.game }

// Returns false if the order is refused.
fn Party.order(edit self, seat: Seat, order: Order) -> Bool {
  var tx = Tx.for_test()
  @inn.play(edit tx, @guests[seat], order) catch _ { return false }
  true
}

fn Party.leave(edit self, seat: Seat) {
  var tx = Tx.for_test()
  @inn.leave(edit tx, @guests[seat])
}

fn Party.wait_out_turn(edit self) {
  var tx = Tx.for_test()
  _ = tasks.sleep(@inn.turn_time)
  for caravan in @inn.overdue_caravans() { @inn.time_out(edit tx, caravan) }
}

fn Inn.deliver(edit self, guest: GuestId) -> Text {
  unsent = copy @mail.outbox_of(guest).unsent
  @mail.mark_sent(guest, unsent.size)
  unsent.utf8_lossy().replace("\r\n", "\n")
}

fn Party.read(edit self, seat: Seat) -> Text { @inn.deliver(@guests[seat]) }

fn Party.look(edit self, seat: Seat) -> Text {
  var tx = Tx.for_test()
  @inn.look(edit tx, @guests[seat])
  @read(seat)
}

fn Party.in_words(self, events: [Event]) -> Text {
  events.map(event => "{story.tell(event, @names)}\n").join("")
}

// A declaration that happens to be true is made by `declare truth`.
fn Party.order_for(self, move: Move, true_goods: Goods) -> Order {
  match move {
    :pack(goods) => :pack(goods)
    :declare(goods) => if goods == true_goods { :declare_truth } else { :declare(goods) }
    :vote(road) => :vote(road)
    :open(seat) => :open(@names[seat])
  }
}

// Each computer trader's move in this turn, in seat order.
fn Party.bot_moves(self) -> List<(Seat, Move)> {
  game = @game() else return []
  var moves = List<(Seat, Move)>()
  for seat, name in @names {
    if not name.starts_with("bot") { continue }
    some(:noted(move)) = game.view(seat).first_where(event => event is :noted(_))
      else panic("{name} is keeping us waiting")
    moves.push((seat, move))
  }

  moves
}

// Checks all that was sent after one change, with the computer traders' moves if it began a turn.
fn Party.expect_news(
  edit self,
  edit referee: Referee,
  present: [Seat],
  opening: Str,
  is_new_turn: Bool,
) {
  var due = present.map(seat => opening + @in_words(referee.take_heard(seat)))
  if referee.want is :nothing {
    for edit text in due { text.add("> For another journey, type: start\n") }
  } else if is_new_turn {
    for (seat, move) in @bot_moves() {
      expect referee.allows(move) and referee.suits_a_bot(seat, move)
      referee.play(seat, move)
    }

    for at, seat in present {
      due[at].add("  You have 120 seconds.\n" + @in_words(referee.take_heard(seat)))
    }
  }

  for at, seat in present { expect @read(seat) == due[at] }
}

test "each guest is sent just what the referee says, in every turn and by look" (seed: u64) {
  follow_journey(seed, has_bots: false)
}

test "computer traders play as the referee says, and their secrets are kept" (seed: u64) {
  follow_journey(seed, has_bots: true)
}

fn follow_journey(seed: u64, has_bots: Bool) {
  var rng = random.new(seed)
  size = rng.between(4, 7)
  hired = if has_bots { rng.between(1, size - 1) } else { 0 }
  spare_bags = List.filled_by(size, _ => bag.draw_goods(edit rng))
  route = road.draw_route(edit rng)
  var party = set_out(spare_bags, route, seed, hired), referee = Referee(spare_bags, route)
  var present = List.filled_by(size, seat => Seat(seat))
  present.retain(seat => not party.names[seat].starts_with("bot"))
  heading = "\n=== t0 calls for the donkey. Round the table: {party.names.join(", ")} ===\n"
  party.expect_news(edit referee, present, heading, is_new_turn: true)

  var turn_age = 0s
  while referee.want is not :nothing {
    mover = present[rng.below(present.size)]
    time_line = "  You have {(turn_time - turn_age).seconds()} seconds.\n"
    expect party.look(mover) == party.in_words(referee.view(mover)) + time_line

    turn = referee.turns
    var opening = ""
    match rng.below(100) {
      0..=1 if present.size > 1 => {
        party.leave(mover)
        referee.leave(mover)
        present.retain(seat => seat != mover)
        opening = "{party.names[mover]} has left.\n"
      }
      2..=8 => {
        party.wait_out_turn()
        referee.time_out()
      }
      else => {
        thought = if turn_age < 10s { 500ms * rng.below(4) } else { 0s }
        _ = tasks.sleep(thought)
        turn_age += thought
        move = referee.random_move(mover, edit rng)
        is_allowed = referee.allows(move) and not (referee.has_balked_again() and turn_age < 2s)
        expect party.order(mover, party.order_for(move, referee.goods(mover))) == is_allowed
        if is_allowed { referee.play(mover, move) }
      }
    }

    if referee.turns != turn { turn_age = 0s }
    party.expect_news(edit referee, present, opening, is_new_turn: referee.turns != turn)
  }

  expect party.game() is none
}

test "a time-out that comes after the last move doesn't cut the next turn short" {
  var rng = random.new(1), tx = Tx.for_test()
  var party = set_out([Goods { wool: 6 }; 4], road.draw_route(edit rng), 1)
  _ = tasks.sleep(turn_time)
  expect party.inn.overdue_caravans() == ["well"]

  for seat in 0..4 { expect party.order(seat, :pack(Goods { pots: 6 })) }
  party.inn.time_out(edit tx, "well")
  expect party.game()?.phase == :declaring

  for seat in 0..4 { party.leave(seat) }
  party.inn.time_out(edit tx, "well")
  expect not party.inn.caravans.has("well")
}

// Plays a journey in which two traders hide their bags, and returns all that the others are sent
// until one of those bags is opened or sold. If `is_swapped`, the two have each other's goods,
// which no road lets the scale tell apart, and they try out other votes before their real ones.
// They often declare the same goods, which are then the truth for one of them and a bluff for the
// other.
fn others_transcript(seed: u64, is_swapped: Bool) -> Text {
  var rng = random.new(seed), transcript = ""
  size = rng.between(4, 7)
  var seats = List.filled_by(size, seat => Seat(seat))
  rng.shuffle(edit seats)
  (hiders, watchers) = (seats[..2], seats[2..])
  var spare_bags = List.filled_by(size, _ => bag.draw_goods(edit rng))
  var cargo = List.filled_by(size, _ => bag.draw_goods(edit rng))
  cover = cargo[hiders[0]]
  if is_swapped {
    spare_bags.swap(hiders[0], hiders[1])
    cargo.swap(hiders[0], hiders[1])
  }

  var party = set_out(spare_bags, road.draw_route(edit rng), seed)
  var unopened = List<Seat>()  // Votes are for these, so that the hiders are opened last.
  loop {
    phase = party.game()?.phase else return transcript
    if phase is :declaring { unopened = watchers + hiders }
    if phase is :balking(_) { _ = tasks.sleep(2s) }
    is_late = rng.below(10) == 0

    for seat in seats {
      decoy: Order? = match phase {
        :choosing => :vote(if is_swapped { :ford } else { :climb })
        :balking(_) => :open(party.names[hiders[Int(is_swapped)]])
        else => none
      }

      if hiders.has(seat) and decoy is some(order) { expect party.order(seat, order) }
      for watcher in watchers { transcript.add(party.look(watcher)) }

      order: Order = match phase {
        :packing => :pack(cargo[seat])
        :declaring if watchers.has(seat) and rng.below(2) == 0 => :declare_truth
        :declaring if hiders.has(seat) and rng.below(2) == 0 => :declare(cover)
        :declaring => :declare(bag.draw_goods(edit rng))
        :choosing => :vote(road.Road.all[rng.below(3)])
        :balking(_) | :over => :open(party.names[unopened[0]])
      }

      if is_late and seat == seats.last() {
        party.wait_out_turn()
      } else {
        expect party.order(seat, order)
      }
    }

    if phase is :balking(_) and hiders.has(unopened.remove(0)) { return transcript }
    for watcher in watchers {
      transcript.add(party.read(watcher).cut_text("=== The market").0)
    }
  }
}

test "nobody can tell which of two others has which bag, or how they mean to vote" (seed: u64) {
  expect others_transcript(seed, false) == others_transcript(seed, true)
}

test "those journeys keep their secrets through wet balks as late as the last fork" {
  expect List.filled_by(20, seed => others_transcript(u64(seed), false)).any(transcript => {
    transcript.cut_text("=== Fork 4").1 is some(rest)
      and rest.contains("bag is opened")
      and rest.contains("(soaked")
  })
}

// The computer traders' moves, until a person's bag is opened or the route is about to differ. If
// `is_altered`, the two people have each other's goods, and the later forks have other limits.
fn moves_in_the_dark(seed: u64, is_altered: Bool) -> List<(Seat, Move)> {
  var rng = random.new(seed), moves = List<(Seat, Move)>()
  (hired, shared_forks) = (rng.between(2, 5), rng.between(1, 4))
  var route = road.draw_route(edit rng), cargo = List.filled_by(2, _ => bag.draw_goods(edit rng))
  other_route = road.draw_route(edit rng)
  if is_altered {
    route = route[..shared_forks] + other_route[shared_forks..]
    cargo.reverse()
  }

  var party = set_out(List.filled(2 + hired, cargo[0]), route, seed, hired)
  people = ["t0", "t1"].map(name => party.names.find(name) else panic("{name} has no seat"))
  loop {
    heard = party.read(people[0])
    ends = ["t0's bag is opened", "t1's bag is opened", "=== Fork {shared_forks + 1}"]
    if ends.any(end => heard.contains("\n{end}")) { return moves }
    phase = party.game()?.phase else return moves
    moves.append(party.bot_moves())

    if phase is :balking(_) {
      party.wait_out_turn()
      continue
    }

    for at, seat in people {
      expect party.order(seat, match phase {
        :packing => :pack(cargo[at])
        :declaring => :declare(Goods { sponges: 6 })
        else => :vote(road.Road.all[rng.below(3)])
      })
    }
  }
}

test "a computer trader's moves don't depend on hidden bags or the forks ahead" (seed: u64) {
  moves = moves_in_the_dark(seed, false)
  expect moves.any(((_, move)) => move is :vote(_)) and moves == moves_in_the_dark(seed, true)
}

type NameSize = Int where 1 <= it <= 16
type Repeats = Int where 0 <= it <= 80

// Part of a speech. Runs with no space between them make one word.
type Run = space | letters(Repeats) | words(Repeats) | blanks(Repeats) | any_char(Char, Repeats)

fn Run.typed(self) -> Text {
  match self {
    :space => " "
    :letters(count) => "x".repeat(count)
    :words(count) => "só a ".repeat(count)
    :blanks(count) => "\u{2800}".repeat(count)
    :any_char(char, count) => "{char}".repeat(count)
  }
}

fn width_on_screen(text: Str) -> Int {
  text.char_list().sum(char => if char.utf8_size() == 1 { 1 } else { 2 })
}

test "any speech arrives whole, in full rows that fit a terminal and name the speaker" (
  name_size: NameSize,
  runs: [Run; 8],
) {
  line = "say {runs.map(run => run.typed()).join("")}"
  parsed = command.parse(line) catch _ { return }  // Nobody hears what can't be said.
  :say(spoken) = parsed else panic("that wasn't speech")

  name = "b".repeat(name_size)
  var party = gather([name, "ann"])
  party.say(0, spoken)
  heard = party.read(1)
  expect party.read(0) == heard

  var unheard = spoken[..]
  for row in heard.lines() {
    expect width_on_screen(row) <= 79
    said = row.strip_prefix("{name} says: ") else panic("a row has no name: {row}")
    expect said != "" and said == said.trim()
    unheard = unheard.strip_prefix(said) else panic("that isn't what came next: {row}")

    if unheard.strip_prefix(" ") is some(rest) {
      expect width_on_screen("{row} {rest.cut(' ').0}") > 79
      unheard = rest
    } else if unheard.char_list().first() is some(next) {
      // A word was split, so it has to have the row to itself, and to fill it.
      expect not said.has(' ') and width_on_screen("{row}{next}") > 79
    }
  }

  expect unheard == ""
}

const skipped = "Some talk was skipped, because you fell behind.\n"

// Leaves exactly `size` bytes waiting for the guest, and returns them as they'd be read.
fn Party.fall_behind(edit self, seat: Seat, size: Int) -> Text {
  var tx = Tx.for_test()
  _ = @read(seat)
  filler = ".".repeat(size - "\r\n".size)
  @inn.mail.tell(edit tx, @guests[seat], filler)
  "{filler}\n"
}

fn Party.say(edit self, seat: Seat, said: Str) {
  var tx = Tx.for_test()
  @inn.say(edit tx, @guests[seat], said)
}

// Seats each of `names`, in that order, in a caravan that hasn't set out.
fn gather(names: [Str]) -> Party {
  var party = Party { inn: Inn { turn_time }, guests: [], names: [] }, tx = Tx.for_test()
  for seat, name in names {
    party.guests.push(party.inn.mail.add_guest())
    party.names.push(name)
    party.inn.join(edit tx, party.guests[seat], "well", name)
  }

  for seat in 0..names.size { _ = party.read(seat) }
  party
}

test "a thousand visits add just one line for a guest who is behind" {
  var party = gather(["ann"]), tx = Tx.for_test()
  backlog = party.fall_behind(0, 32 << 10)
  for _ in 0..1000 {
    stranger = party.inn.mail.add_guest()
    party.inn.join(edit tx, stranger, "well", "eve")
    party.inn.leave(edit tx, stranger)
  }

  expect party.read(0) == backlog + skipped
}

test "a speech is sent whole below 32 KB, and from there on not at all" {
  var party = gather(["ann", "bob"])
  size = each((32 << 10) - 1, 32 << 10, 64 << 10)
  backlog = party.fall_behind(0, size)
  party.say(1, "x".repeat(70))
  both_rows = "bob says: {"x".repeat(69)}\nbob says: x\n"
  expect party.read(0) == backlog + if size < 32 << 10 { both_rows } else { skipped }
  expect party.read(1) == both_rows
}

test "a guest who is behind still hears their own joining, speech and look" {
  var party = gather(["ann"]), tx = Tx.for_test()
  party.guests.push(party.inn.mail.add_guest())
  backlog = party.fall_behind(1, 32 << 10)
  party.inn.join(edit tx, party.guests[1], "well", "bob")
  party.say(1, "hello")
  here = "Here: ann, bob. Waiting for 2 more.\n"
  expect party.look(1) == "{backlog}bob joins the caravan 'well'. {here}bob says: hello\n{here}"
}

test "a trader who is behind misses talk, but no news or departure" {
  var party = gather(["ann", "bob", "cy", "di"]), tx = Tx.for_test()
  party.inn.start(edit tx, party.guests[0], 1, bot_seed: 2)
  for seat in 0..3 { expect party.order(seat, :pack(Goods { wool: 6 })) }
  for seat in 0..4 { _ = party.read(seat) }
  backlog = party.fall_behind(0, 32 << 10)

  party.say(1, "hello")
  for seat in 1..4 { expect party.read(seat) == "bob says: hello\n" }
  expect party.order(3, :pack(Goods { wool: 6 }))
  party.leave(2)

  news = party.read(1)  // Ann's bag is the same as Bob's, so her news is too.
  expect news.starts_with("di has decided.\n") and news.ends_with("\ncy has left.\n")
  expect news.contains("The scale says 48 lb.\n") and news.contains("=== Fork 1")
  expect party.read(0) == backlog + skipped + news
}

// Ann, Bob, Cy and Di have been asked to pack, and have read that.
fn four_on_the_road() -> Party {
  var party = gather(["ann", "bob", "cy", "di"]), tx = Tx.for_test()
  party.inn.start(edit tx, party.guests[0], 1, bot_seed: 2)
  for seat in 0..4 { _ = party.read(seat) }
  party
}

test "the others hear of only the first secret move, and a changed declaration is talk" {
  var party = four_on_the_road()
  for _ in 0..3 { expect party.order(1, :pack(Goods { wool: 6 })) }
  expect party.read(1) == "You pack 6 wool.\n".repeat(3)
  for seat in [0, 2, 3] { expect party.read(seat) == "bob has decided.\n" }

  for seat in [0, 2, 3] { expect party.order(seat, :pack(Goods { wool: 6 })) }
  for seat in 0..4 { _ = party.read(seat) }
  backlog = party.fall_behind(0, 32 << 10)
  expect party.order(1, :declare(Goods { wool: 6 }))
  expect party.order(1, :declare(Goods { pots: 6 }))
  for seat in 1..4 {
    expect party.read(seat) == "bob declares 6 wool.\nbob declares 6 pots.\n"
  }

  expect party.read(0) == backlog + "bob declares 6 wool.\n" + skipped
  expect party.look(0).contains("\n  bob     0      decided   6 pots\n")
}

test "a flood of changed moves adds one line for a guest who is behind, and each is answered" {
  var party = four_on_the_road()
  turns: List<(Order, Text, Text)> = [
    (:pack(Goods { salt: 6 }), "You pack 6 salt.\n", "bob has decided.\n"),
    (:declare_truth, "bob declares 6 salt.\n", "bob declares 6 salt.\n{skipped}"),
    (:vote(:climb), "You vote for the climb.\n", "bob has decided.\n"),
    (:open("cy"), "You vote to open cy's bag.\n", "bob has decided.\n"),
    (:open("di"), "You vote to open di's bag.\n", "bob has decided.\n"),
  ]

  for (order, answer, overheard) in turns {
    _ = tasks.sleep(2s)
    backlog = party.fall_behind(0, 32 << 10)
    _ = party.fall_behind(1, 32 << 10)
    for _ in 0..100 { expect party.order(1, order) }
    expect party.read(0) == backlog + overheard
    expect party.read(1) == backlog + answer.repeat(100)
    for seat in [0, 2, 3] { expect party.order(seat, order) }
  }
}

test "a thousand changed declarations add one line for a guest who is behind, in any seat" {
  (speaker, listener) = (each(0..4), each(0..4))
  if speaker == listener { return }

  var rng = random.new(1)
  var party = set_out([Goods {}; 4], road.draw_route(edit rng), 1)
  for seat in 0..4 { expect party.order(seat, :pack(Goods { wool: 6 })) }
  expect party.order(speaker, :declare_truth)
  backlog = party.fall_behind(listener, 32 << 10)
  for count in 0..1000 {
    expect party.order(speaker, :declare(Goods { pots: count % 7 }))
  }

  expect party.read(listener) == backlog + skipped
}

test "hiring, dismissing and giving up a seat add just one line for a guest who is behind" {
  var party = gather(["ann", "bob"]), tx = Tx.for_test()
  backlog = party.fall_behind(0, 32 << 10)
  _ = party.fall_behind(1, 32 << 10)
  for _ in 0..25 {
    party.inn.hire(edit tx, party.guests[1], 1)
    party.inn.dismiss(edit tx, party.guests[1], "bot1")
  }

  hiring = "bob hires bot1. Here: ann, bob. Hired: bot1. Waiting for 1 more.\n"
  dismissal = "bob dismisses bot1. Here: ann, bob. Waiting for 2 more.\n"
  expect party.read(1) == backlog + (hiring + dismissal).repeat(25)

  party.inn.hire(edit tx, party.guests[1], 5)
  party.guests.push(party.inn.mail.add_guest())
  _ = party.fall_behind(2, 32 << 10)
  party.inn.join(edit tx, party.guests[2], "well", "cy")
  expect party.read(2).starts_with("{backlog}bot5 gives up its seat.\ncy joins")
  expect party.read(0) == backlog + skipped
}

// The reward for a bluff. In these tests a trader is known by their place in the order of joining.
const ann = 0
const bob = 1
const cy = 2
const di = 3
const easy = Fork { ford: 30, bridge: 30, climb: 30, toll: 3 }
const steep = Fork { ..easy, climb: 12 }
const reward_line = "Your bluff earns 2 coins.\n"

fn Party.enter(edit self, trader: Seat, line: Str) {
  some(:play(order)) = command.parse(line) else panic("that isn't a move: {line}")
  expect @order(trader, order)
}

// Ann has packed `load`, and each of the others 6 wool. No fork but the first can cause a balk.
fn at_first_fork(first: Fork = easy, load: Str = "4 salt 2 sponges") -> Party {
  var party = four_on_the_road(), news = News()
  edit journey = party.inn.caravans.at_to_edit("well").journey else panic("it has started")
  journey.game = Game([Goods {}; 4], [first, easy, easy, easy], edit news)
  party.enter(ann, "pack {load}")
  for trader in [bob, cy, di] { party.enter(trader, "pack 6 wool") }
  party
}

// Each of them in turn gives the command, with their own ending. Returns what each then hears.
fn Party.all_enter(edit self, verb: Str, endings: [Str]) -> List<Text> {
  for trader in 0..endings.size { _ = @read(trader) }
  for trader, ending in endings { @enter(trader, "{verb} {ending}") }
  List.filled_by(endings.size, trader => @read(trader))
}

// Ann and Bob declare these, Cy and Di the truth, and all vote for the road.
fn Party.pass_fork(edit self, anns: Str, bobs: Str = "truth", way: Str = "climb") -> List<Text> {
  _ = @all_enter("declare", [anns, bobs, "truth", "truth"])
  @all_enter("vote", [way; 4])
}

// The words after the name, in that trader's last row of a table.
fn row_of(name: Str, text: Str) -> List<Text> {
  row = text.lines().last_where(line => line.starts_with("  {name} ")) else panic("no row: {text}")
  row.words().list()[1..].map(word => Text(word))
}

fn Party.purses_seen_by(edit self, trader: Seat) -> Text {
  seen = @look(trader)
  @names.map(name => row_of(name, seen)[0]).join(" ")
}

fn takings(name: Str, heard: Str) -> Text { row_of(name, heard)[..3].join(" ") }

fn rewards_in(heard: [Text]) -> List<Int> { heard.map(text => text.count(reward_line)) }

test "a bluff's reward comes between the scale and the signpost, and is mine alone to see" {
  var party = at_first_fork()
  heard = party.pass_fork("6 sponges")
  expect heard[ann].contains("\nThe scale says 54 lb.\n{reward_line}\n=== Fork 2 of 4")
  expect rewards_in(heard) == [1, 0, 0, 0]
  expect party.purses_seen_by(ann) == "2 0 0 0"
  expect party.purses_seen_by(each(bob, cy, di)) == "0 0 0 0"
}

test "four bluffs earn 8 coins at market, which cost the others nothing" {
  var party = at_first_fork()
  for _ in 0..3 {
    expect rewards_in(party.pass_fork("6 sponges")) == [1, 0, 0, 0]
  }

  heard = party.pass_fork("6 sponges")
  expect rewards_in(heard) == [1, 0, 0, 0]
  expect heard[ann].contains("\nThe scale says 54 lb.\n{reward_line}\n=== The market ===")
  for market in heard {
    expect party.names.map(name => takings(name, market))
      == ["62 8 70", "48 0 48", "48 0 48", "48 0 48"]
  }
}

test "a declaration is judged before the ford takes its salt, and a partial truth is a lie" {
  var party = at_first_fork()
  (declared, count) = each(("4 salt 2 sponges", 0), ("3 salt 2 sponges", 1), ("4 salt", 1))
  heard = party.pass_fork(declared, way: "ford")
  expect heard[ann].contains("Your bag: 3 salt, 2 sponges (soaked")
  expect rewards_in(heard) == [count, 0, 0, 0]
  expect party.purses_seen_by(ann) == "{2 * count} 0 0 0"
}

test "at a balk only an unopened lie is rewarded, and an opening counts for just that fork" {
  var party = at_first_fork(steep)
  expect rewards_in(party.pass_fork("6 sponges", "6 pots")) == [0, 0, 0, 0]
  heard = party.all_enter("open", ["bob", "ann", "ann", "ann"])
  expect heard[ann].contains("Into the ditch: 2 salt.\n")
  expect heard[bob].contains("take a knock.\nThe scale says 46 lb.\n{reward_line}\n=== Fork 2")
  expect rewards_in(heard) == [0, 1, 0, 0]
  expect party.purses_seen_by(ann) == "-6 2 2 2"
  expect party.purses_seen_by(bob) == "-6 4 2 2"

  expect rewards_in(party.pass_fork("6 sponges")) == [1, 0, 0, 0]
  expect party.purses_seen_by(ann) == "-4 2 2 2"
}

test "the truth doesn't become a bluff when the bag is cut down" {
  var party = at_first_fork(steep)
  _ = party.pass_fork("truth", "6 pots")
  expect rewards_in(party.all_enter("open", ["bob", "ann", "ann", "ann"])) == [0, 1, 0, 0]
  expect party.purses_seen_by(ann) == "6 -2 -2 -2"
}

test "a lie that's opened at the first of two balks earns nothing, though it lost no goods" {
  var party = at_first_fork(steep)
  _ = party.pass_fork("truth", "6 pots")
  expect party.all_enter("open", ["bob"; 4])[bob].contains("THE DONKEY BALKS")
  _ = tasks.sleep(2s)
  heard = party.all_enter("open", ["ann"; 4])
  expect heard[bob].contains("=== Fork 2") and rewards_in(heard) == [0, 0, 0, 0]
}

test "the last declaration counts, an empty bag is a lie, and silence earns nothing" {
  var party = at_first_fork()
  _ = party.all_enter("declare", ["6 sponges", "truth"])
  _ = party.all_enter("declare", ["truth", "5 wool", "empty"])
  party.wait_out_turn()
  expect rewards_in(party.all_enter("vote", ["climb"; 4])) == [0, 1, 1, 0]
  expect [ann, bob, cy, di].map(trader => party.purses_seen_by(trader))
    == ["0 0 0 0", "0 2 0 0", "0 0 2 0", "0 0 0 0"]
}

test "at a bridge the toll comes first, and the reward last" {
  var party = at_first_fork()
  lines = party.pass_fork("6 sponges", way: "bridge")[ann].lines()
  at = lines.find_where(line => line.starts_with("The keeper takes 3 coins from each of "))
    else panic("no toll was taken")
  expect lines[at + 1..at + 4] == [
    "The donkey clops over the planks, and the breeze airs the bags.",
    "The scale says 54 lb.",
    "Your bluff earns 2 coins.",
  ]
  expect party.purses_seen_by(ann) == "-1 -3 -3 -3"
}

test "a reward can win the journey, but not for a trader who has left" {
  var party = at_first_fork(load: "6 wool")
  for _ in 0..3 { _ = party.pass_fork("truth") }
  _ = party.all_enter("declare", ["truth", "6 pots", "truth", "truth"])
  quits = each(false, true)
  if quits { party.leave(bob) } else { party.enter(bob, "vote climb") }
  for trader in [ann, cy, di] { party.enter(trader, "vote climb") }

  market = party.read(ann)
  expect party.names.map(name => takings(name, market))
    == ["48 0 48", "48 2 50", "48 0 48", "48 0 48"]
  if quits {
    sharers = market.cut_text("\nSharing the win: ").1 else panic("the win wasn't shared")
    expect sharers.cut('.').0.split_text(", ").sorted() == ["ann", "cy", "di"]
  } else {
    expect market.contains("\nThe winner: bob.\n")
  }
}

test "a trader who is behind still hears of their reward" {
  var party = at_first_fork()
  _ = party.all_enter("declare", ["6 sponges", "truth", "truth", "truth"])
  _ = party.fall_behind(ann, 32 << 10)
  for trader in 0..4 { party.enter(trader, "vote climb") }
  expect party.read(ann).contains(reward_line)
}

test "a computer trader earns 2 coins for each fork at which its cover is false" {
  dear = Fork { ..easy, toll: 200 }  // Nobody votes for this bridge.
  var purses = Set<Int>()
  for seed in 0..20 {
    var party = set_out([Goods {}; 4], [dear, dear, dear, dear], u64(seed), hired: 3)
    me = party.names.find("t0") else panic("t0 has no seat")
    party.enter(me, "pack 6 wool")
    var lies = [0; 4]
    for _ in 0..4 {
      game = party.game() else panic("there's another fork")
      for (seat, move) in party.bot_moves() {
        if move != game.true_declaration(seat) { lies[seat] += 1 }
      }

      party.enter(me, "declare truth")
      party.enter(me, "vote climb")
    }

    heard = party.read(me)
    for unwanted in ["BALKS", "The keeper", reward_line] { expect not heard.contains(unwanted) }
    for seat, name in party.names {
      expect row_of(name, heard)[1] == "{2 * lies[seat]}"
      if seat != me { purses.add(2 * lies[seat]) }
    }
  }

  expect purses.has(0) and purses.has(8)
}

type Seconds = Int where 1 <= it <= 6
type BalkEnd = last_vote | time_out | departure

// Returns the advice that comes with a refusal, or "" if the order is obeyed.
fn Party.advice_on(edit self, trader: Seat, order: Order) -> Text {
  var tx = Tx.for_test()
  @inn.play(edit tx, @guests[trader], order) catch failure {
    return match failure {
      Refusal(refusal) => refusal.advice
      game.Refusal(refusal) => refusal.advice
    }
  }

  ""
}

test "however one balk ends and however long turns are, no open counts in the next one's start" (
  seconds: Seconds,
  end: BalkEnd,
) {
  var party = at_first_fork(steep)
  party.inn.turn_time = Duration.from_seconds(seconds)
  _ = party.pass_fork("truth")
  for trader in [ann, bob, cy] { party.enter(trader, "open di") }
  match end {
    :last_vote => party.enter(di, "open di")
    :time_out => party.wait_out_turn()
    :departure => party.leave(di)
  }

  too_soon = "The donkey has balked again. Read the news, then vote."
  reading_time = if seconds < 4 { 500ms * seconds } else { 2s }
  _ = tasks.sleep(reading_time - 1ms)
  before = (party.game(), party.read(bob))
  for name in ["ann", "bob", "di", "zed"] { expect party.advice_on(ann, :open(name)) == too_soon }
  expect party.advice_on(ann, :vote(:ford)).starts_with("You can't do that now.")
  expect party.game() == before.0 and party.read(bob) == ""

  _ = tasks.sleep(1ms)
  expect party.advice_on(ann, :open("bob")) == ""
  expect party.read(bob) == "ann has decided.\n"
}

const cut_off = "You fell too far behind. Goodbye.\n"

// This is how `change` ends.
fn Party.finish_change(edit self) {
  var tx = Tx.for_test()
  @inn.cut_off_the_overfull(edit tx)
}

test "a guest who doesn't read is cut off, and the outbox stops growing" {
  var party = gather(["ann"]), tx = Tx.for_test()
  line = "x".repeat(1000)
  for _ in 0..100 {
    party.inn.mail.tell(edit tx, party.guests[ann], line)
    party.finish_change()
  }

  expect party.inn.mail.outbox_of(party.guests[ann]).is_last
  expect party.read(ann) == "{line}\n".repeat(66) + cut_off
}

test "one departure can cut off the next guest, and neither can take a seat again" {
  var party = four_on_the_road(), tx = Tx.for_test()
  _ = party.fall_behind(ann, 64 << 10)
  _ = party.fall_behind(bob, (64 << 10) - "di has decided.\r\n".size)
  party.enter(di, "pack 6 wool")
  party.finish_change()
  expect party.read(cy) == "di has decided.\nann has left.\nbob has left.\n"
  expect party.read(bob).ends_with("\ndi has decided.\nann has left.\n{cut_off}")

  party.inn.join(edit tx, party.guests[ann], "oasis", "ann")
  expect not party.inn.caravans.has("oasis")
  party.enter(cy, "pack 6 wool")
  expect party.game()?.phase == :declaring
}

test "a trader who is cut off in the last turn wins only if they're sent the market first" {
  var party = at_first_fork()
  for _ in 0..3 { _ = party.pass_fork("truth") }
  _ = party.all_enter("declare", ["truth"; 4])
  voters = [ann, bob, cy, di]
  last_straw = each(0..4)
  for at, trader in voters {
    if at == last_straw { _ = party.fall_behind(ann, 64 << 10) }
    party.enter(trader, "vote climb")
    party.finish_change()
  }

  win = "\nThe winner: ann.\n"
  (anns, bobs) = (party.read(ann), party.read(bob))
  expect anns.ends_with(cut_off) and bobs.contains("=== The market")
  for heard in [anns, bobs] { expect heard.contains(win) == (last_straw == 3) }
}
