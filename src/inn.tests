// Plays journeys through the inn, and reads the very lines that each guest would be sent.
import random
import tasks
import ./bag { Goods }
import ./donkey { Seat }
import ./game { Game }
import ./news { Event, Move }
import ./referee { Referee }
import ./road { Fork }

const turn_time = 120s
const people: [Str] = ["ann", "bob", "cy", "di", "ed", "fay", "gil"]
const four: [Str] = people[..4]

// An inn with one caravan. Its people are known by name, as their seats are shuffled for a journey.
type Party { inn: Inn = Inn { turn_time }, guests: Map<Text, GuestId> = Map() }

// This runs a change just as the server does, so it ends by cutting off whoever is too far behind.
fn Party.change<R, E>(edit self, f: fn(edit Inn, edit Tx) -> R fails E) -> R fails E {
  var tx = Tx.for_test()
  @inn.apply(edit tx, f)
}

// Makes a change on behalf of the named person's connection.
fn Party.act<R, E>(edit self, name: Str, f: fn(edit Inn, edit Tx, GuestId) -> R fails E) -> R
    fails E {
  guest = @guests[name]
  @change((inn, tx) => f(edit inn, edit tx, guest))
}

fn Party.connect(edit self, name: Str) {
  guest = @change((inn, _) => inn.mail.add_guest())
  @guests[name] = guest
}

fn Party.join(edit self, name: Str, caravan: Str = "well") {
  @act(name, (inn, tx, guest) => inn.join(edit tx, guest, caravan, name))
}

fn Party.hire(edit self, name: Str, count: Size) {
  @act(name, (inn, tx, guest) => inn.hire(edit tx, guest, count))
}

fn Party.say(edit self, name: Str, said: Str) {
  @act(name, (inn, tx, guest) => inn.say(edit tx, guest, said))
}

fn Party.hang_up(edit self, name: Str) {
  @act(name, (inn, tx, guest) => inn.forget_guest(edit tx, guest))
}

// Returns the advice that comes with a refusal, or none if the order is obeyed.
fn Party.try_order(edit self, name: Str, order: Order) -> Text? {
  @act(name, (inn, tx, guest) => inn.play(edit tx, guest, order)) catch failure {
    return match failure {
      Refusal(refusal) => refusal.advice
      game.Refusal(refusal) => refusal.advice
    }
  }

  none
}

fn Party.order(edit self, name: Str, order: Order) { expect @try_order(name, order) is none }

fn Party.enter(edit self, name: Str, line: Str) {
  some(:play(order)) = command.parse(line) else panic("that isn't a move: {line}")
  @order(name, order)
}

fn Party.wait_out_turn(edit self) {
  _ = tasks.sleep(@inn.turn_time)
  for caravan in @inn.overdue_caravans() { @change((inn, tx) => inn.time_out(edit tx, caravan)) }
}

// Empties that person's outbox, and returns what was in it.
fn Party.read(edit self, name: Str) -> Text {
  @act(name, (inn, _, guest) => {
    unsent = copy inn.mail.outbox_of(guest).unsent
    inn.mail.mark_sent(guest, unsent.size)
    unsent.utf8_lossy().replace("\r\n", "\n")
  })
}

fn Party.catch_up(edit self) {
  for name in @guests.keys() { _ = @read(name) }
}

fn Party.look(edit self, name: Str) -> Text {
  @act(name, (inn, tx, guest) => inn.look(edit tx, guest))
  @read(name)
}

fn Party.tell(edit self, name: Str, text: Str) {
  @act(name, (inn, tx, guest) => inn.mail.tell(edit tx, guest, text))
}

// Leaves exactly `size` bytes waiting for that person, and returns them as they'd be read.
fn Party.fall_behind(edit self, name: Str, size: Int) -> Text {
  _ = @read(name)
  filler = ".".repeat(size - "\r\n".size)
  @tell(name, filler)
  "{filler}\n"
}

fn Party.game(self) -> Game? { @inn.caravans.at("well").journey?.game }

// The traders' names, in seat order.
fn Party.seating(self) -> List<Text> {
  @inn.caravans.at("well").journey?.names else panic("there's no journey")
}

// Each computer trader's move in this turn, in seat order.
fn Party.bot_moves(self) -> List<(Seat, Move)> {
  game = @game() else return []
  var moves = List<(Seat, Move)>()
  for seat, name in @seating() {
    if @guests.has(name) { continue }
    some(:noted(move)) = game.view(seat).first_where(event => event is :noted(_))
      else panic("{name} is keeping us waiting")
    moves.push((seat, move))
  }

  moves
}

// They join in this order, and have read everything so far.
fn gather(names: [Str]) -> Party {
  var party = Party {}
  for name in names {
    party.connect(name)
    party.join(name)
  }

  party.catch_up()
  party
}

// Ann starts a journey with this route and a trader for each spare bag. The seed decides the seats
// and the computer traders' luck. Nobody has read its first news.
fn set_out(spare_bags: [Goods], route: List<Fork>, seed: u64, hired: Size = 0) -> Party {
  var party = gather(people[..spare_bags.size - hired])
  if hired > 0 { party.hire("ann", hired) }
  party.catch_up()
  draw = Draw { ..Draw(party.inn.caravans.at("well").names(), seed, ~seed), spare_bags, route }
  party.act("ann", (inn, tx, guest) => inn.set_out(edit tx, inn.place_of(guest), draw))
  party
}

const easy = Fork { ford: 30, bridge: 30, climb: 30, toll: 3 }
const steep = Fork { ..easy, climb: 12 }

// Ann, Bob, Cy and Di have been asked to pack, and have read that. No fork but the first can cause
// a balk.
fn four_on_the_road(first: Fork = easy) -> Party {
  var party = set_out([Goods {}; 4], [first, easy, easy, easy], 1)
  party.catch_up()
  party
}

// Ann has packed `load`, and each of the others 6 wool.
fn at_first_fork(first: Fork = easy, load: Str = "4 salt 2 sponges") -> Party {
  var party = four_on_the_road(first)
  party.enter("ann", "pack {load}")
  for name in four[1..] { party.enter(name, "pack 6 wool") }
  party
}

// Ann, Bob, Cy and Di in turn give the command, as far as there are endings for them. Returns what
// each of those then hears.
fn Party.all_enter(edit self, verb: Str, endings: [Str]) -> Map<Text, Text> {
  names = four[..endings.size]
  for name in names { _ = @read(name) }
  for at, name in names { @enter(name, "{verb} {endings[at]}") }
  Map.of(names, name => (Text(name), @read(name)))
}

// Ann and Bob declare these, Cy and Di the truth, and all vote for the road.
fn Party.pass_fork(
  edit self,
  anns: Str,
  bobs: Str = "truth",
  way: Str = "climb",
) -> Map<Text, Text> {
  _ = @all_enter("declare", [anns, bobs, "truth", "truth"])
  @all_enter("vote", [way; 4])
}

// Random journeys, against the referee

fn in_words(events: [Event], names: [Text]) -> Text {
  events.map(event => "{story.tell(event, names)}\n").join("")
}

// A declaration that happens to be true is made by `declare truth`.
fn order_for(move: Move, true_goods: Goods, names: [Text]) -> Order {
  match move {
    :pack(goods) => :pack(goods)
    :declare(goods) => if goods == true_goods { :declare_truth } else { :declare(goods) }
    :vote(road) => :vote(road)
    :open(seat) => :open(names[seat])
  }
}

// Checks all that was sent after one change, with the computer traders' moves if it began a turn.
fn Party.expect_news(
  edit self,
  edit referee: Referee,
  names: [Text],
  present: [Seat],
  opening: Str,
  is_new_turn: Bool,
) {
  var due = present.map(seat => opening + in_words(referee.take_heard(seat), names))
  if referee.want is :nothing {
    for edit text in due { text.add("> For another journey, type: start\n") }
  } else if is_new_turn {
    for (seat, move) in @bot_moves() {
      expect referee.allows(move) and referee.suits_a_bot(seat, move)
      referee.play(seat, move)
    }

    for at, seat in present {
      due[at].add("  You have 120 seconds.\n" + in_words(referee.take_heard(seat), names))
    }
  }

  for at, seat in present { expect @read(names[seat]) == due[at] }
}

test "each guest is sent just what the referee says, in every turn and by look" (seed: u64) {
  follow_journey(seed, has_bots: false)
}

test "computer traders play as the referee says, and their secrets are kept" (seed: u64) {
  follow_journey(seed, has_bots: true)
}

fn follow_journey(seed: u64, has_bots: Bool) {
  var rng = random.new(seed)
  size = rng.between(4, 7)
  hired = if has_bots { rng.between(1, size - 1) } else { 0 }
  spare_bags = List.filled_by(size, _ => bag.draw_goods(edit rng))
  route = road.draw_route(edit rng)
  var party = set_out(spare_bags, route, seed, hired), referee = Referee(spare_bags, route)
  names = party.seating()
  var present = List.filled_by(size, seat => Seat(seat))
  present.retain(seat => not names[seat].starts_with("bot"))
  heading = "\n=== ann calls for the donkey. Round the table: {names.join(", ")} ===\n"
  party.expect_news(edit referee, names, present, heading, is_new_turn: true)

  var turn_age = 0s
  while referee.want is not :nothing {
    mover = present[rng.below(present.size)]
    time_line = "  You have {(turn_time - turn_age).seconds()} seconds.\n"
    expect party.look(names[mover]) == in_words(referee.view(mover), names) + time_line

    turn = referee.turns
    var opening = ""
    match rng.below(100) {
      0..=1 if present.size > 1 => {
        party.hang_up(names[mover])
        referee.leave(mover)
        present.retain(seat => seat != mover)
        opening = "{names[mover]} has left.\n"
      }
      2..=8 => {
        party.wait_out_turn()
        referee.time_out()
      }
      else => {
        thought = if turn_age < 10s { 500ms * rng.below(4) } else { 0s }
        _ = tasks.sleep(thought)
        turn_age += thought
        move = referee.random_move(mover, edit rng)
        is_allowed = referee.allows(move) and not (referee.has_balked_again() and turn_age < 2s)
        refusal = party.try_order(names[mover], order_for(move, referee.goods(mover), names))
        expect (refusal is none) == is_allowed
        if is_allowed { referee.play(mover, move) }
      }
    }

    if referee.turns != turn { turn_age = 0s }
    party.expect_news(edit referee, names, present, opening, is_new_turn: referee.turns != turn)
  }

  expect party.game() is none
}

// Secrets

// Plays a journey in which two traders hide their bags, and returns all that the others are sent
// until one of those bags is opened or sold. If `is_swapped`, the two have each other's goods,
// which no road lets the scale tell apart, and they try out other votes before their real ones.
// They often declare the same goods, which are then the truth for one of them and a bluff for the
// other.
fn others_transcript(seed: u64, is_swapped: Bool) -> Text {
  var rng = random.new(seed), transcript = ""
  size = rng.between(4, 7)
  var seats = List.filled_by(size, seat => Seat(seat))
  rng.shuffle(edit seats)
  (hiders, watchers) = (seats[..2], seats[2..])
  var spare_bags = List.filled_by(size, _ => bag.draw_goods(edit rng))
  var cargo = List.filled_by(size, _ => bag.draw_goods(edit rng))
  cover = cargo[hiders[0]]
  if is_swapped {
    spare_bags.swap(hiders[0], hiders[1])
    cargo.swap(hiders[0], hiders[1])
  }

  var party = set_out(spare_bags, road.draw_route(edit rng), seed)
  names = party.seating()
  var unopened = List<Seat>()  // Votes are for these, so that the hiders are opened last.
  loop {
    phase = party.game()?.phase else return transcript
    if phase is :declaring { unopened = watchers + hiders }
    if phase is :balking(_) { _ = tasks.sleep(2s) }
    is_late = rng.below(10) == 0

    for seat in seats {
      decoy: Order? = match phase {
        :choosing => :vote(if is_swapped { :ford } else { :climb })
        :balking(_) => :open(names[hiders[Int(is_swapped)]])
        else => none
      }

      if hiders.has(seat) and decoy is some(order) { party.order(names[seat], order) }
      for watcher in watchers { transcript.add(party.look(names[watcher])) }

      order: Order = match phase {
        :packing => :pack(cargo[seat])
        :declaring if watchers.has(seat) and rng.below(2) == 0 => :declare_truth
        :declaring if hiders.has(seat) and rng.below(2) == 0 => :declare(cover)
        :declaring => :declare(bag.draw_goods(edit rng))
        :choosing => :vote(road.Road.all[rng.below(3)])
        :balking(_) | :over => :open(names[unopened[0]])
      }

      if is_late and seat == seats.last() {
        party.wait_out_turn()
      } else {
        party.order(names[seat], order)
      }
    }

    if phase is :balking(_) and hiders.has(unopened.remove(0)) { return transcript }
    for watcher in watchers {
      transcript.add(party.read(names[watcher]).cut_text("=== The market").0)
    }
  }
}

test "nobody can tell which of two others has which bag, or how they mean to vote" (seed: u64) {
  expect others_transcript(seed, false) == others_transcript(seed, true)
}

test "those journeys keep their secrets through wet balks as late as the last fork" {
  expect List.filled_by(20, seed => others_transcript(u64(seed), false)).any(transcript => {
    transcript.cut_text("=== Fork 4").1 is some(rest)
      and rest.contains("bag is opened")
      and rest.contains("(soaked")
  })
}

// The computer traders' moves, until a person's bag is opened or the route is about to differ. If
// `is_altered`, the two people have each other's goods, and the later forks have other limits.
fn moves_in_the_dark(seed: u64, is_altered: Bool) -> List<(Seat, Move)> {
  var rng = random.new(seed), moves = List<(Seat, Move)>()
  (hired, shared_forks) = (rng.between(2, 5), rng.between(1, 4))
  var route = road.draw_route(edit rng), cargo = List.filled_by(2, _ => bag.draw_goods(edit rng))
  other_route = road.draw_route(edit rng)
  if is_altered {
    route = route[..shared_forks] + other_route[shared_forks..]
    cargo.reverse()
  }

  var party = set_out(List.filled(2 + hired, cargo[0]), route, seed, hired)
  loop {
    heard = party.read("ann")
    ends = ["ann's bag is opened", "bob's bag is opened", "=== Fork {shared_forks + 1}"]
    if ends.any(end => heard.contains("\n{end}")) { return moves }
    phase = party.game()?.phase else return moves
    moves.append(party.bot_moves())

    if phase is :balking(_) {
      party.wait_out_turn()
      continue
    }

    for at, name in ["ann", "bob"] {
      party.order(name, match phase {
        :packing => :pack(cargo[at])
        :declaring => :declare(Goods { sponges: 6 })
        else => :vote(road.Road.all[rng.below(3)])
      })
    }
  }
}

test "a computer trader's moves don't depend on hidden bags or the forks ahead" (seed: u64) {
  moves = moves_in_the_dark(seed, false)
  expect moves.any(((_, move)) => move is :vote(_)) and moves == moves_in_the_dark(seed, true)
}

// The clock

test "a time-out that comes after the last move doesn't cut the next turn short" {
  var party = four_on_the_road()
  _ = tasks.sleep(turn_time)
  expect party.inn.overdue_caravans() == ["well"]

  for name in four { party.enter(name, "pack 6 pots") }
  party.change((inn, tx) => inn.time_out(edit tx, "well"))
  expect party.game()?.phase == :declaring

  for name in four { party.hang_up(name) }
  party.change((inn, tx) => inn.time_out(edit tx, "well"))
  expect not party.inn.caravans.has("well")
}

type Seconds = Int where 1 <= it <= 6
type BalkEnd = last_vote | time_out | departure

test "however one balk ends and however long turns are, no open counts in the next one's start" (
  seconds: Seconds,
  end: BalkEnd,
) {
  var party = at_first_fork(steep)
  party.inn.turn_time = Duration.from_seconds(seconds)
  _ = party.pass_fork("truth")
  for name in ["ann", "bob", "cy"] { party.enter(name, "open di") }
  match end {
    :last_vote => party.enter("di", "open di")
    :time_out => party.wait_out_turn()
    :departure => party.hang_up("di")
  }

  too_soon = "The donkey has balked again. Read the news, then vote."
  reading_time = if seconds < 4 { 500ms * seconds } else { 2s }
  _ = tasks.sleep(reading_time - 1ms)
  before = (party.game(), party.read("bob"))
  for name in ["ann", "bob", "di", "zed"] { expect party.try_order("ann", :open(name)) == too_soon }
  expect party.try_order("ann", :vote(:ford))?.starts_with("You can't do that now.") == true
  expect party.game() == before.0 and party.read("bob") == ""

  _ = tasks.sleep(1ms)
  party.enter("ann", "open bob")
  expect party.read("bob") == "ann has decided.\n"
}

// Speech

type NameSize = Int where 1 <= it <= 16
type Repeats = Int where 0 <= it <= 80

// Part of a speech. Runs with no space between them make one word.
type Run = space | letters(Repeats) | words(Repeats) | blanks(Repeats) | any_char(Char, Repeats)

fn Run.typed(self) -> Text {
  match self {
    :space => " "
    :letters(count) => "x".repeat(count)
    :words(count) => "só a ".repeat(count)
    :blanks(count) => "\u{2800}".repeat(count)
    :any_char(char, count) => "{char}".repeat(count)
  }
}

fn width_on_screen(text: Str) -> Int {
  text.char_list().sum(char => if char.utf8_size() == 1 { 1 } else { 2 })
}

test "any speech arrives whole, in full rows that fit a terminal and name the speaker" (
  name_size: NameSize,
  runs: [Run; 8],
) {
  line = "say {runs.map(run => run.typed()).join("")}"
  parsed = command.parse(line) catch _ { return }  // Nobody hears what can't be said.
  :say(spoken) = parsed else panic("that wasn't speech")

  name = "b".repeat(name_size)
  var party = gather([name, "ann"])
  party.say(name, spoken)
  heard = party.read("ann")
  expect party.read(name) == heard

  var unheard = spoken[..]
  for row in heard.lines() {
    expect width_on_screen(row) <= 79
    said = row.strip_prefix("{name} says: ") else panic("a row has no name: {row}")
    expect said != "" and said == said.trim()
    unheard = unheard.strip_prefix(said) else panic("that isn't what came next: {row}")

    if unheard.strip_prefix(" ") is some(rest) {
      expect width_on_screen("{row} {rest.cut(' ').0}") > 79
      unheard = rest
    } else if unheard.char_list().first() is some(next) {
      // A word was split, so it has to have the row to itself, and to fill it.
      expect not said.has(' ') and width_on_screen("{row}{next}") > 79
    }
  }

  expect unheard == ""
}

// The reward for a bluff

const reward_line = "Your bluff earns 2 coins.\n"

// The words after the name, in that trader's last row of a table.
fn row_of(name: Str, text: Str) -> List<Text> {
  row = text.lines().last_where(line => line.starts_with("  {name} ")) else panic("no row: {text}")
  row.words().list()[1..].map(word => Text(word))
}

// Ann's, Bob's, Cy's and Di's, as `look` shows them to the viewer.
fn Party.purses_seen_by(edit self, viewer: Str) -> Text {
  seen = @look(viewer)
  four.map(name => row_of(name, seen)[0]).join(" ")
}

fn takings(name: Str, heard: Str) -> Text { row_of(name, heard)[..3].join(" ") }

// How many rewards Ann, Bob, Cy and Di each heard of.
fn rewards_in(heard: Map<Text, Text>) -> List<Int> {
  four.map(name => heard[name].count(reward_line))
}

test "a bluff's reward comes between the scale and the signpost, and is mine alone to see" {
  var party = at_first_fork()
  heard = party.pass_fork("6 sponges")
  expect heard["ann"].contains("\nThe scale says 54 lb.\n{reward_line}\n=== Fork 2 of 4")
  expect rewards_in(heard) == [1, 0, 0, 0]
  expect party.purses_seen_by("ann") == "2 0 0 0"
  expect party.purses_seen_by(each("bob", "cy", "di")) == "0 0 0 0"
}

test "four bluffs earn 8 coins at market, which cost the others nothing" {
  var party = at_first_fork()
  for _ in 0..3 {
    expect rewards_in(party.pass_fork("6 sponges")) == [1, 0, 0, 0]
  }

  heard = party.pass_fork("6 sponges")
  expect rewards_in(heard) == [1, 0, 0, 0]
  expect heard["ann"].contains("\nThe scale says 54 lb.\n{reward_line}\n=== The market ===")
  for _, market in heard {
    expect four.map(name => takings(name, market)) == ["62 8 70", "48 0 48", "48 0 48", "48 0 48"]
  }
}

test "a declaration is judged before the ford takes its salt, and a partial truth is a lie" {
  var party = at_first_fork()
  (declared, count) = each(("4 salt 2 sponges", 0), ("3 salt 2 sponges", 1), ("4 salt", 1))
  heard = party.pass_fork(declared, way: "ford")
  expect heard["ann"].contains("Your bag: 3 salt, 2 sponges (soaked")
  expect rewards_in(heard) == [count, 0, 0, 0]
  expect party.purses_seen_by("ann") == "{2 * count} 0 0 0"
}

test "at a balk only an unopened lie is rewarded, and an opening counts for just that fork" {
  var party = at_first_fork(steep)
  expect rewards_in(party.pass_fork("6 sponges", "6 pots")) == [0, 0, 0, 0]
  heard = party.all_enter("open", ["bob", "ann", "ann", "ann"])
  expect heard["ann"].contains("Into the ditch: 2 salt.\n")
  expect heard["bob"].contains("take a knock.\nThe scale says 46 lb.\n{reward_line}\n=== Fork 2")
  expect rewards_in(heard) == [0, 1, 0, 0]
  expect party.purses_seen_by("ann") == "-6 2 2 2"
  expect party.purses_seen_by("bob") == "-6 4 2 2"

  expect rewards_in(party.pass_fork("6 sponges")) == [1, 0, 0, 0]
  expect party.purses_seen_by("ann") == "-4 2 2 2"
}

test "the truth doesn't become a bluff when the bag is cut down" {
  var party = at_first_fork(steep)
  _ = party.pass_fork("truth", "6 pots")
  expect rewards_in(party.all_enter("open", ["bob", "ann", "ann", "ann"])) == [0, 1, 0, 0]
  expect party.purses_seen_by("ann") == "6 -2 -2 -2"
}

test "a lie that's opened at the first of two balks earns nothing, though it lost no goods" {
  var party = at_first_fork(steep)
  _ = party.pass_fork("truth", "6 pots")
  expect party.all_enter("open", ["bob"; 4])["bob"].contains("THE DONKEY BALKS")
  _ = tasks.sleep(2s)
  heard = party.all_enter("open", ["ann"; 4])
  expect heard["bob"].contains("=== Fork 2") and rewards_in(heard) == [0, 0, 0, 0]
}

test "the last declaration counts, an empty bag is a lie, and silence earns nothing" {
  var party = at_first_fork()
  _ = party.all_enter("declare", ["6 sponges", "truth"])
  _ = party.all_enter("declare", ["truth", "5 wool", "empty"])
  party.wait_out_turn()
  expect rewards_in(party.all_enter("vote", ["climb"; 4])) == [0, 1, 1, 0]
  expect four.map(name => party.purses_seen_by(name))
    == ["0 0 0 0", "0 2 0 0", "0 0 2 0", "0 0 0 0"]
}

test "at a bridge the toll comes first, and the reward last" {
  var party = at_first_fork()
  lines = party.pass_fork("6 sponges", way: "bridge")["ann"].lines()
  at = lines.find_where(line => line.starts_with("The keeper takes 3 coins from each of "))
    else panic("no toll was taken")
  expect lines[at + 1..at + 4] == [
    "The donkey clops over the planks, and the breeze airs the bags.",
    "The scale says 54 lb.",
    "Your bluff earns 2 coins.",
  ]
  expect party.purses_seen_by("ann") == "-1 -3 -3 -3"
}

test "a reward can win the journey, but not for a trader who has left" {
  var party = at_first_fork(load: "6 wool")
  for _ in 0..3 { _ = party.pass_fork("truth") }
  _ = party.all_enter("declare", ["truth", "6 pots", "truth", "truth"])
  quits = each(false, true)
  if quits { party.hang_up("bob") } else { party.enter("bob", "vote climb") }
  for name in ["ann", "cy", "di"] { party.enter(name, "vote climb") }

  market = party.read("ann")
  expect four.map(name => takings(name, market)) == ["48 0 48", "48 2 50", "48 0 48", "48 0 48"]
  if quits {
    sharers = market.cut_text("\nSharing the win: ").1 else panic("the win wasn't shared")
    expect sharers.cut('.').0.split_text(", ").sorted() == ["ann", "cy", "di"]
  } else {
    expect market.contains("\nThe winner: bob.\n")
  }
}

test "a trader who is behind still hears of their reward" {
  var party = at_first_fork()
  _ = party.all_enter("declare", ["6 sponges", "truth", "truth", "truth"])
  _ = party.fall_behind("ann", 32 << 10)
  for name in four { party.enter(name, "vote climb") }
  expect party.read("ann").contains(reward_line)
}

test "a computer trader earns 2 coins for each fork at which its cover is false" {
  dear = Fork { ..easy, toll: 200 }  // Nobody votes for this bridge.
  var purses = Set<Int>()
  for seed in 0..20 {
    var party = set_out([Goods {}; 4], [dear, dear, dear, dear], u64(seed), hired: 3)
    names = party.seating()
    party.enter("ann", "pack 6 wool")
    var lies = [0; 4]
    for _ in 0..4 {
      game = party.game() else panic("there's another fork")
      for (seat, move) in party.bot_moves() {
        if move != game.true_declaration(seat) { lies[seat] += 1 }
      }

      party.enter("ann", "declare truth")
      party.enter("ann", "vote climb")
    }

    heard = party.read("ann")
    for unwanted in ["BALKS", "The keeper", reward_line] { expect not heard.contains(unwanted) }
    for seat, name in names {
      expect row_of(name, heard)[1] == "{2 * lies[seat]}"
      if name != "ann" { purses.add(2 * lies[seat]) }
    }
  }

  expect purses.has(0) and purses.has(8)
}

// Falling behind

const skipped = "Some talk was skipped, because you fell behind.\n"
const cut_off = "You fell too far behind. Goodbye.\n"

test "a thousand visits add just one line for a guest who is behind" {
  var party = gather(["ann"])
  backlog = party.fall_behind("ann", 32 << 10)
  for _ in 0..1000 {
    party.connect("eve")
    party.join("eve")
    party.hang_up("eve")
  }

  expect party.read("ann") == backlog + skipped
}

test "a speech is sent whole below 32 KB, and from there on not at all" {
  var party = gather(["ann", "bob"])
  size = each((32 << 10) - 1, 32 << 10, 64 << 10)
  backlog = party.fall_behind("ann", size)
  party.say("bob", "x".repeat(70))
  both_rows = "bob says: {"x".repeat(69)}\nbob says: x\n"
  expect party.read("ann") == backlog + if size < 32 << 10 { both_rows } else { skipped }
  expect party.read("bob") == both_rows
}

test "a guest who is behind still hears their own joining, speech and look" {
  var party = gather(["ann"])
  party.connect("bob")
  backlog = party.fall_behind("bob", 32 << 10)
  party.join("bob")
  party.say("bob", "hello")
  here = "Here: ann, bob. Waiting for 2 more.\n"
  expect party.look("bob") == "{backlog}bob joins the caravan 'well'. {here}bob says: hello\n{here}"
}

test "a trader who is behind misses talk, but no news or departure" {
  var party = four_on_the_road()
  for name in four[..3] { party.enter(name, "pack 6 wool") }
  party.catch_up()
  backlog = party.fall_behind("ann", 32 << 10)

  party.say("bob", "hello")
  for name in four[1..] { expect party.read(name) == "bob says: hello\n" }
  party.enter("di", "pack 6 wool")
  party.hang_up("cy")

  news = party.read("bob")  // Ann's bag is the same as Bob's, so her news is too.
  expect news.starts_with("di has decided.\n") and news.ends_with("\ncy has left.\n")
  expect news.contains("The scale says 48 lb.\n") and news.contains("=== Fork 1")
  expect party.read("ann") == backlog + skipped + news
}

test "the others hear of only the first secret move, and a changed declaration is talk" {
  var party = four_on_the_road()
  for _ in 0..3 { party.enter("bob", "pack 6 wool") }
  expect party.read("bob") == "You pack 6 wool.\n".repeat(3)
  for name in ["ann", "cy", "di"] { expect party.read(name) == "bob has decided.\n" }

  for name in ["ann", "cy", "di"] { party.enter(name, "pack 6 wool") }
  party.catch_up()
  backlog = party.fall_behind("ann", 32 << 10)
  party.enter("bob", "declare 6 wool")
  party.enter("bob", "declare 6 pots")
  for name in four[1..] {
    expect party.read(name) == "bob declares 6 wool.\nbob declares 6 pots.\n"
  }

  expect party.read("ann") == backlog + "bob declares 6 wool.\n" + skipped
  expect party.look("ann").contains("\n  bob     0      decided   6 pots\n")
}

test "a flood of changed moves adds one line for a guest who is behind, and each is answered" {
  var party = four_on_the_road(steep)
  turns: List<(Order, Text, Text)> = [
    (:pack(Goods { salt: 6 }), "You pack 6 salt.\n", "bob has decided.\n"),
    (:declare_truth, "bob declares 6 salt.\n", "bob declares 6 salt.\n{skipped}"),
    (:vote(:climb), "You vote for the climb.\n", "bob has decided.\n"),
    (:open("cy"), "You vote to open cy's bag.\n", "bob has decided.\n"),
    (:open("di"), "You vote to open di's bag.\n", "bob has decided.\n"),
  ]

  for (order, answer, overheard) in turns {
    _ = tasks.sleep(2s)
    backlog = party.fall_behind("ann", 32 << 10)
    _ = party.fall_behind("bob", 32 << 10)
    for _ in 0..100 { party.order("bob", order) }
    expect party.read("ann") == backlog + overheard
    expect party.read("bob") == backlog + answer.repeat(100)
    for name in ["ann", "cy", "di"] { party.order(name, order) }
  }
}

test "a thousand changed declarations add one line for a guest who is behind, in any seat" {
  (speaker, listener) = (each(four), each(four))
  if speaker == listener { return }

  var party = at_first_fork()
  party.enter(speaker, "declare truth")
  backlog = party.fall_behind(listener, 32 << 10)
  for count in 0..1000 { party.order(speaker, :declare(Goods { pots: count % 7 })) }
  expect party.read(listener) == backlog + skipped
}

test "hiring, dismissing and giving up a seat add just one line for a guest who is behind" {
  var party = gather(["ann", "bob"])
  backlog = party.fall_behind("ann", 32 << 10)
  _ = party.fall_behind("bob", 32 << 10)
  for _ in 0..25 {
    party.hire("bob", 1)
    party.act("bob", (inn, tx, guest) => inn.dismiss(edit tx, guest, "bot1"))
  }

  hiring = "bob hires bot1. Here: ann, bob. Hired: bot1. Waiting for 1 more.\n"
  dismissal = "bob dismisses bot1. Here: ann, bob. Waiting for 2 more.\n"
  expect party.read("bob") == backlog + (hiring + dismissal).repeat(25)

  party.hire("bob", 5)
  party.connect("cy")
  _ = party.fall_behind("cy", 32 << 10)
  party.join("cy")
  expect party.read("cy").starts_with("{backlog}bot5 gives up its seat.\ncy joins")
  expect party.read("ann") == backlog + skipped
}

test "a guest who doesn't read is cut off, and the outbox stops growing" {
  var party = gather(["ann"])
  line = "x".repeat(1000)
  for _ in 0..100 { party.tell("ann", line) }
  expect party.inn.mail.outbox_of(party.guests["ann"]).is_last
  expect party.read("ann") == "{line}\n".repeat(66) + cut_off
}

test "one departure can cut off the next guest, and neither can take a seat again" {
  var party = four_on_the_road()
  _ = party.fall_behind("ann", 64 << 10)
  _ = party.fall_behind("bob", (64 << 10) - "di has decided.\r\n".size)
  party.enter("di", "pack 6 wool")
  expect party.read("cy") == "di has decided.\nann has left.\nbob has left.\n"
  expect party.read("bob").ends_with("\ndi has decided.\nann has left.\n{cut_off}")

  party.join("ann", "oasis")
  expect not party.inn.caravans.has("oasis")
  party.enter("cy", "pack 6 wool")
  expect party.game()?.phase == :declaring
}

test "a trader who is cut off in the last turn wins only if they're sent the market first" {
  var party = at_first_fork()
  for _ in 0..3 { _ = party.pass_fork("truth") }
  _ = party.all_enter("declare", ["truth"; 4])
  last_straw = each(0..4)
  for at, name in four {
    if at == last_straw { _ = party.fall_behind("ann", 64 << 10) }
    party.enter(name, "vote climb")
  }

  win = "\nThe winner: ann.\n"
  (anns, bobs) = (party.read("ann"), party.read("bob"))
  expect anns.ends_with(cut_off) and bobs.contains("=== The market")
  for heard in [anns, bobs] { expect heard.contains(win) == (last_straw == 3) }
}
